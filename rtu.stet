// Modbus RTU frames for reading and writing registers. Numbers are sent high byte first, apart from
// the checksum.
//
//   read          unit, function, first address (2 bytes), register count (2), checksum (2)
//   its reply     unit, function, byte count, the registers (2 bytes each), checksum (2)
//   write one     unit, 6, address (2), the register (2), checksum (2)
//   write more    unit, 16, first address (2), count (2), byte count, the registers, checksum (2)
//   confirmation  the write's first six bytes, checksum (2)
//   mask write    unit, 22, address (2), AND mask (2), OR mask (2), checksum (2)
//   confirmation  the same ten bytes
//   refusal       unit, function + 0x80, exception code, checksum (2)

must not panic

part proofs/checksums

import crc
import ./replies { BadReply }

pub const address_count = 65_536

// The most registers that fit in one reply.
export const max_registers = 125

// The most registers that fit in one write.
export const max_write_registers = 123

// The size in bytes of a refusal, which is the shortest reply that there is.
export const refusal_size = 5

// Unit 0 is a broadcast, which no device answers, and those above 247 are reserved.
pub type Unit = Int where 1 <= it <= 247
pub type Address = Int where 0 <= it < address_count
pub type Count = Int where 1 <= it <= max_registers

// A device has two banks of registers, each with its own addresses.
pub table Bank | function: u8 {
  holding      | 3
  input        | 4
}

// A read of consecutive registers.
pub data Query { unit: Unit, bank: Bank, start: Address, count: Count }
  where start + count <= address_count

pub type Answer = registers(List<u16>) | refused(u8)

// A write of consecutive holding registers, or of some of the bits of one.
pub data Write { unit: Unit, start: Address, payload: Payload }
  where 1 <= payload.count() <= max_write_registers and start + payload.count() <= address_count

pub type Payload = words(List<u16>) | masks(Masks)

// The register keeps the bits that are 1 in the AND mask, and takes the others from the OR mask.
pub data Masks { and_mask: u16, or_mask: u16 }

// Whether the register could hold this word afterward, depending on what it held before.
pub fn Masks.can_leave(self, word: u16) -> Bool { (word ^ @or_mask) & ~@and_mask == 0 }

// How many registers it writes.
pub fn Payload.count(self) -> Size {
  // The claims about limits and forbidden addresses rely on this to say how far a write reaches.
  claim if self is :words(words) { result == words.size }
  claim if self is :masks(_) { result == 1 }

  if self is :words(words) { words.size } else { 1 }
}

pub fn Write.count(self) -> Size { @payload.count() }

pub type WriteReply =
  | confirmed
  | refused(u8)  // The device's exception code, which is never 4, 5 or 11.

const crc_table = crc.Crc.of(0xa001)

pub fn checksum(bytes: [u8]) -> u16 {
  claim result == modbus_crc(bytes, bytes.size) by { crc_fits(bytes, bytes.size) }

  u16.wrap(crc_table.update_raw(0xffff, bytes))
}

pub fn Query.frame(self) -> [u8; 8] {
  claim result[0] == @unit and result[1] == if @bank is :holding { 3 } else { 4 }
  claim result[2] * 256 + result[3] == @start and result[4] * 256 + result[5] == @count
  claim is_intact(result)

  var frame = [u8(@unit), @bank.function, 0, 0, 0, 0, 0, 0]
  frame.store_be16(2, u16(@start))
  frame.store_be16(4, u16(@count))
  frame.store_le16(6, checksum(frame[..6]))
  frame
}

pub fn Query.reply_size(self) -> Size { 5 + 2 * @count }

pub fn Query.read_reply(self, reply: [u8]) -> Answer fails BadReply {
  claim succeeds == (is_answer(self, reply) or is_refusal(self, reply))
  claim if succeeds and result is :refused(code) { is_refusal(self, reply) and code == reply[2] }
  claim if succeeds and result is :registers(words) {
    is_answer(self, reply)
      and words.size == @count
      and every i in 0..@count { words[i] == reply[3 + 2 * i] * 256 + reply[4 + 2 * i] }
  }

  claim (fails :too_short) == (reply.size < 5)
  claim if reply.size >= 5 { (fails :bad_checksum) == not is_intact(reply) }
  claim if fails :wrong_unit { reply[0] != @unit }
  claim if fails :wrong_function { reply[0] == @unit and not has_function(self, reply) }
  claim if fails :wrong_size { reply[0] == @unit and has_function(self, reply) }
  claim never (fails :wrong_confirmation | :device_failure | :acknowledged | :gateway_timeout)

  if check_envelope(reply, @unit, @bank.function) is some(code) { return :refused(code) }
  if reply.size != @reply_size() or reply[2] != 2 * @count { fail :wrong_size }
  :registers(List.filled_by(@count, i => reply.load_be16(3 + 2 * i)))
}

pub fn Write.frame(self) -> List<u8> {
  claim is_write_frame(self, result)

  var frame: List<u8> = [u8(@unit), @function()]
  frame.put_be16(u16(@start))
  match @payload {
    :words(words) => {
      frame.put_be16(word_or_count(words))
      if words.size > 1 {
        frame.push(u8(2 * words.size))
        for word in words { frame.put_be16(word) }
      }
    }
    :masks(masks) => {
      frame.put_be16(masks.and_mask)
      frame.put_be16(masks.or_mask)
    }
  }

  spec body = frame
  frame.put_le16(checksum(frame))
  proof crc_ignores_the_rest(body, frame, body.size)
  frame
}

pub fn Write.reply_size(self) -> Size {
  if @payload is :masks(_) { 10 } else { 8 }
}

pub fn Write.read_reply(self, reply: [u8]) -> WriteReply fails BadReply {
  claim succeeds == (is_confirmation(self, reply) or is_write_refusal(self, reply))
  claim if succeeds and result is :confirmed { is_confirmation(self, reply) }
  claim if succeeds and result is :refused(code) {
    is_write_refusal(self, reply) and code == reply[2]
  }

  claim if fails problem { problem == first_problem(self, reply) }

  if check_envelope(reply, @unit, @function()) is some(code) {
    match code {
      4 => fail :device_failure
      5 => fail :acknowledged
      11 => fail :gateway_timeout
      else => return :refused(code)
    }
  }

  if reply.size != @reply_size() { fail :wrong_size }

  fits_payload = match @payload {
    :words(words) => reply.load_be16(4) == word_or_count(words)
    :masks(masks) => reply.load_be16(4) == masks.and_mask and reply.load_be16(6) == masks.or_mask
  }

  if reply.load_be16(2) != @start or not fits_payload { fail :wrong_confirmation }
  :confirmed
}

fn Write.function(self) -> u8 {
  match @payload {
    :words(words) => if words.size == 1 { 6 } else { 16 }
    :masks(_) => 22
  }
}

// What follows the address, both in the request and in its confirmation.
fn word_or_count(words: [u16]) -> u16 {
  proved require words.size <= max_write_registers

  if words.size == 1 { words[0] } else { u16(words.size) }
}

// Checks what every reply has in common, and returns the exception code if it's a refusal.
fn check_envelope(reply: [u8], unit: Unit, function: u8) -> u8? fails BadReply {
  proved require function < 0x80

  if reply.size < refusal_size { fail :too_short }

  // The checksum comes first, since the other bytes mean nothing if it's wrong.
  end = reply.size - 2
  proof crc_ignores_the_rest(reply[..end], reply, end)
  if reply.load_le16(end) != checksum(reply[..end]) { fail :bad_checksum }
  if reply[0] != unit { fail :wrong_unit }

  if reply[1] == function + 0x80 {
    if reply.size != refusal_size { fail :wrong_size }
    return reply[2]
  }

  if reply[1] != function { fail :wrong_function }
  none
}

// The CRC of the first `size` bytes, a bit at a time, with the standard's start and polynomial.
spec fn modbus_crc(bytes: [u8], size: Int) -> u32 {
  require size <= bytes.size

  crc.Crc.register_after(0xffff, 0xa001, bytes, size)
}

// Whether the frame ends with the checksum of the rest of it.
pub spec fn is_intact(frame: [u8]) -> Bool {
  frame.size >= 4
    and frame[frame.size - 2] + frame[frame.size - 1] * 256 == modbus_crc(frame, frame.size - 2)
}

pub spec fn is_answer(query: Query, reply: [u8]) -> Bool {
  reply.size == 5 + 2 * query.count
    and is_intact(reply)
    and reply[0] == query.unit
    and reply[1] == (if query.bank is :holding { 0x03 } else { 0x04 })
    and reply[2] == 2 * query.count
}

pub spec fn is_refusal(query: Query, reply: [u8]) -> Bool {
  reply.size == 5
    and is_intact(reply)
    and reply[0] == query.unit
    and reply[1] == (if query.bank is :holding { 0x83 } else { 0x84 })
}

// Whether the reply has the query's function, as data or as a refusal.
pub spec fn has_function(query: Query, reply: [u8]) -> Bool {
  reply.size >= 2 and reply[1] % 0x80 == (if query.bank is :holding { 0x03 } else { 0x04 })
}

// Whether a device would take these bytes for this write.
pub spec fn is_write_frame(write: Write, frame: [u8]) -> Bool {
  is_intact(frame)
    and frame[0] == write.unit
    and frame[1] == write_function(write)
    and frame[2] * 256 + frame[3] == write.start
    and match write.payload {
      :words(words) => has_words(frame, words)
      :masks(masks) => has_masks(frame, masks)
    }
}

spec fn has_words(frame: [u8], words: [u16]) -> Bool {
  count = words.size
  first_word = if count == 1 { 4 } else { 7 }
  frame.size == first_word + 2 * count + 2
    and (count == 1 or (frame[4] * 256 + frame[5] == count and frame[6] == 2 * count))
    and every i in 0..count {
      frame[first_word + 2 * i] * 256 + frame[first_word + 2 * i + 1] == words[i]
    }
}

spec fn has_masks(frame: [u8], masks: Masks) -> Bool {
  frame.size == 10
    and frame[4] * 256 + frame[5] == masks.and_mask
    and frame[6] * 256 + frame[7] == masks.or_mask
}

// What a register holds once a device has made the write, by the standard's formula for masks.
pub spec fn after_write(write: Write, address: Int, before: u16) -> u16 {
  match write.payload {
    :words(words) => words.get(address - write.start) else before
    :masks(Masks { and_mask, or_mask }) => {
      if address == write.start { (before & and_mask) | (or_mask & ~and_mask) } else { before }
    }
  }
}

pub spec fn is_confirmation(write: Write, reply: [u8]) -> Bool {
  reply.size == confirmation_size(write)
    and is_intact(reply)
    and reply[0] == write.unit
    and reply[1] == write_function(write)
    and reply[2] * 256 + reply[3] == write.start
    and match write.payload {
      :words(words) => {
        reply[4] * 256 + reply[5] == if words.size == 1 { Int(words[0]) } else { words.size }
      }
      :masks(masks) => has_masks(reply, masks)
    }
}

pub spec fn is_write_refusal(write: Write, reply: [u8]) -> Bool {
  reply.size == 5
    and is_intact(reply)
    and reply[0] == write.unit
    and reply[1] == write_function(write) + 0x80
    and reply[2] is not 4 | 5 | 11
}

// The first thing that's wrong with a reply that neither confirms nor refuses the write.
pub spec fn first_problem(write: Write, reply: [u8]) -> BadReply {
  if reply.size < 5 { return :too_short }
  if not is_intact(reply) { return :bad_checksum }
  if reply[0] != write.unit { return :wrong_unit }
  if reply[1] % 0x80 != write_function(write) { return :wrong_function }
  if reply.size != (if reply[1] >= 0x80 { 5 } else { confirmation_size(write) }) {
    return :wrong_size
  }

  if reply[1] < 0x80 { return :wrong_confirmation }
  if reply[2] == 4 { return :device_failure }
  if reply[2] == 5 { :acknowledged } else { :gateway_timeout }
}

spec fn write_function(write: Write) -> Int {
  match write.payload {
    :words(words) => if words.size == 1 { 0x06 } else { 0x10 }
    :masks(_) => 0x16
  }
}

spec fn confirmation_size(write: Write) -> Int {
  if write_function(write) == 0x16 { 10 } else { 8 }
}

pub spec fn differs_only_at(a: [u8], b: [u8], at: Int) -> Bool {
  0 <= at < a.size and a.size == b.size and every i in 0..a.size { (a[i] != b[i]) == (i == at) }
}
