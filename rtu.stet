// Modbus RTU frames. This file has what reads and writes have in common, and rtu_reads.stet and
// rtu_writes.stet have the rest of each. Numbers are sent high byte first, apart from the checksum.
//
//   any frame  unit, function, the function's own bytes, checksum (2 bytes)
//   refusal    unit, function + 0x80, exception code, checksum (2)

must not panic

part rtu_reads, rtu_writes, proofs/checksums

import crc
import ./replies { BadReply }

pub const address_count = 65_536

// The most registers that fit in one reply.
export const max_registers = 125

// The most registers that fit in one write.
export const max_write_registers = 123

// The size in bytes of a refusal, which is the shortest reply that there is.
export const refusal_size = 5

// Unit 0 is a broadcast, which no device answers, and those above 247 are reserved.
pub type Unit = Int where 1 <= it <= 247
pub type Address = Int where 0 <= it < address_count
pub type Count = Int where 1 <= it <= max_registers

const crc_table = crc.Crc.of(0xa001)

pub fn checksum(bytes: [u8]) -> u16 {
  claim result == modbus_crc(bytes, bytes.size) by { crc_fits(bytes, bytes.size) }

  u16.wrap(crc_table.update_raw(0xffff, bytes))
}

// Checks what every reply has in common, and returns the exception code if it's a refusal.
fn check_envelope(reply: [u8], unit: Unit, function: u8) -> u8? fails BadReply {
  proved require function < 0x80

  if reply.size < refusal_size { fail :too_short }

  // The checksum comes first, since the other bytes mean nothing if it's wrong.
  end = reply.size - 2
  proof crc_ignores_the_rest(reply[..end], reply, end)
  if reply.load_le16(end) != checksum(reply[..end]) { fail :bad_checksum }
  if reply[0] != unit { fail :wrong_unit }

  if reply[1] == function + 0x80 {
    if reply.size != refusal_size { fail :wrong_size }
    return reply[2]
  }

  if reply[1] != function { fail :wrong_function }
  none
}

// The CRC of the first `size` bytes, a bit at a time, with the standard's start and polynomial.
spec fn modbus_crc(bytes: [u8], size: Int) -> u32 {
  require size <= bytes.size

  crc.Crc.register_after(0xffff, 0xa001, bytes, size)
}

// Whether the frame ends with the checksum of the rest of it.
pub spec fn is_intact(frame: [u8]) -> Bool {
  frame.size >= 4
    and frame[frame.size - 2] + frame[frame.size - 1] * 256 == modbus_crc(frame, frame.size - 2)
}

pub spec fn differs_only_at(a: [u8], b: [u8], at: Int) -> Bool {
  0 <= at < a.size and a.size == b.size and every i in 0..a.size { (a[i] != b[i]) == (i == at) }
}
