// The frames that write registers. Each begins with the unit, the function and the first address
// (2 bytes), and ends with the checksum (2). These come between:
//
//   function               in the request                        in its confirmation
//   6, one register        the register (2)                      the same
//   16, several registers  count (2), byte count, the registers  count (2)
//   22, some bits of one   AND mask (2), OR mask (2)             the same

part of rtu

// A write of consecutive holding registers, or of some of the bits of one.
pub data Write { unit: Unit, start: Address, payload: Payload }
  where 1 <= payload.count() <= max_write_registers and start + payload.count() <= address_count

pub type Payload = words(List<u16>) | masks(Masks)

// The register keeps the bits that are 1 in the AND mask, and takes the others from the OR mask.
pub data Masks { and_mask: u16, or_mask: u16 }

// Whether the register could hold this word afterward, depending on what it held before.
pub fn Masks.can_leave(self, word: u16) -> Bool { (word ^ @or_mask) & ~@and_mask == 0 }

// How many registers it writes.
pub fn Payload.count(self) -> Size {
  // The claims about limits and forbidden addresses rely on this to say how far a write reaches.
  claim if self is :words(words) { result == words.size }
  claim if self is :masks(_) { result == 1 }

  if self is :words(words) { words.size } else { 1 }
}

pub fn Write.count(self) -> Size { @payload.count() }

pub type WriteReply =
  | confirmed
  | refused(u8)  // The device's exception code, which is never 4, 5 or 11.

pub fn Write.frame(self) -> List<u8> {
  claim is_write_frame(self, result)

  var frame: List<u8> = [u8(@unit), @function()]
  frame.put_be16(u16(@start))
  match @payload {
    :words(words) => {
      frame.put_be16(word_or_count(words))
      if words.size > 1 {
        frame.push(u8(2 * words.size))
        for word in words { frame.put_be16(word) }
      }
    }
    :masks(masks) => {
      frame.put_be16(masks.and_mask)
      frame.put_be16(masks.or_mask)
    }
  }

  spec body = frame
  frame.put_le16(checksum(frame))
  proof crc_ignores_the_rest(body, frame, body.size)
  frame
}

pub fn Write.reply_size(self) -> Size {
  if @payload is :masks(_) { 10 } else { 8 }
}

pub fn Write.read_reply(self, reply: [u8]) -> WriteReply fails BadReply {
  claim succeeds == (is_confirmation(self, reply) or is_write_refusal(self, reply))
  claim if succeeds and result is :confirmed { is_confirmation(self, reply) }
  claim if succeeds and result is :refused(code) {
    is_write_refusal(self, reply) and code == reply[2]
  }

  claim if fails problem { problem == first_problem(self, reply) }

  if check_envelope(reply, @unit, @function()) is some(code) {
    match code {
      4 => fail :device_failure
      5 => fail :acknowledged
      11 => fail :gateway_timeout
      else => return :refused(code)
    }
  }

  if reply.size != @reply_size() { fail :wrong_size }

  fits_payload = match @payload {
    :words(words) => reply.load_be16(4) == word_or_count(words)
    :masks(masks) => reply.load_be16(4) == masks.and_mask and reply.load_be16(6) == masks.or_mask
  }

  if reply.load_be16(2) != @start or not fits_payload { fail :wrong_confirmation }
  :confirmed
}

fn Write.function(self) -> u8 {
  match @payload {
    :words(words) => if words.size == 1 { 6 } else { 16 }
    :masks(_) => 22
  }
}

// What follows the address, both in the request and in its confirmation.
fn word_or_count(words: [u16]) -> u16 {
  proved require words.size <= max_write_registers

  if words.size == 1 { words[0] } else { u16(words.size) }
}

// Whether a device would take these bytes for this write.
pub spec fn is_write_frame(write: Write, frame: [u8]) -> Bool {
  is_intact(frame)
    and frame[0] == write.unit
    and frame[1] == write_function(write)
    and frame[2] * 256 + frame[3] == write.start
    and match write.payload {
      :words(words) => has_words(frame, words)
      :masks(masks) => has_masks(frame, masks)
    }
}

spec fn has_words(frame: [u8], words: [u16]) -> Bool {
  count = words.size
  first_word = if count == 1 { 4 } else { 7 }
  frame.size == first_word + 2 * count + 2
    and (count == 1 or (frame[4] * 256 + frame[5] == count and frame[6] == 2 * count))
    and every i in 0..count {
      frame[first_word + 2 * i] * 256 + frame[first_word + 2 * i + 1] == words[i]
    }
}

spec fn has_masks(frame: [u8], masks: Masks) -> Bool {
  frame.size == 10
    and frame[4] * 256 + frame[5] == masks.and_mask
    and frame[6] * 256 + frame[7] == masks.or_mask
}

// What a register holds once a device has made the write, by the standard's formula for masks.
pub spec fn after_write(write: Write, address: Int, before: u16) -> u16 {
  match write.payload {
    :words(words) => words.get(address - write.start) else before
    :masks(Masks { and_mask, or_mask }) => {
      if address == write.start { (before & and_mask) | (or_mask & ~and_mask) } else { before }
    }
  }
}

pub spec fn is_confirmation(write: Write, reply: [u8]) -> Bool {
  reply.size == confirmation_size(write)
    and is_intact(reply)
    and reply[0] == write.unit
    and reply[1] == write_function(write)
    and reply[2] * 256 + reply[3] == write.start
    and match write.payload {
      :words(words) => {
        reply[4] * 256 + reply[5] == if words.size == 1 { Int(words[0]) } else { words.size }
      }
      :masks(masks) => has_masks(reply, masks)
    }
}

pub spec fn is_write_refusal(write: Write, reply: [u8]) -> Bool {
  reply.size == 5
    and is_intact(reply)
    and reply[0] == write.unit
    and reply[1] == write_function(write) + 0x80
    and reply[2] is not 4 | 5 | 11
}

// The first thing that's wrong with a reply that neither confirms nor refuses the write.
pub spec fn first_problem(write: Write, reply: [u8]) -> BadReply {
  if reply.size < 5 { return :too_short }
  if not is_intact(reply) { return :bad_checksum }
  if reply[0] != write.unit { return :wrong_unit }
  if reply[1] % 0x80 != write_function(write) { return :wrong_function }
  if reply.size != (if reply[1] >= 0x80 { 5 } else { confirmation_size(write) }) {
    return :wrong_size
  }

  if reply[1] < 0x80 { return :wrong_confirmation }
  if reply[2] == 4 { return :device_failure }
  if reply[2] == 5 { :acknowledged } else { :gateway_timeout }
}

spec fn write_function(write: Write) -> Int {
  match write.payload {
    :words(words) => if words.size == 1 { 0x06 } else { 0x10 }
    :masks(_) => 0x16
  }
}

spec fn confirmation_size(write: Write) -> Int {
  if write_function(write) == 0x16 { 10 } else { 8 }
}
