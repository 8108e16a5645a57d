// Lemmas about the checksum.

part of rtu

// Damage to any one byte of a frame, even of its checksum, always shows.
pub proof fn damage_shows(frame: [u8], damaged: [u8], at: Int) {
  require is_intact(frame), differs_only_at(frame, damaged, at)
  claim not is_intact(damaged)

  crc_shows_change(frame, damaged, at, frame.size - 2)
}

proof fn crc_shows_change(a: [u8], b: [u8], at: Int, size: Int) {
  require differs_only_at(a, b, at), 0 <= size <= a.size
  decreases size
  claim (modbus_crc(a, size) == modbus_crc(b, size)) == (size <= at)

  if size > 0 {
    crc_shows_change(a, b, at, size - 1)
    crc_fits(a, size - 1)
    shifts_lose_nothing(
      modbus_crc(a, size - 1) ^ u32(a[size - 1]),
      modbus_crc(b, size - 1) ^ u32(b[size - 1]),
      8,
    )
  }
}

proof fn crc_ignores_the_rest(a: [u8], b: [u8], size: Int) {
  require 0 <= size <= a.size, size <= b.size, every i in 0..size { a[i] == b[i] }
  decreases size
  claim modbus_crc(a, size) == modbus_crc(b, size)

  if size > 0 { crc_ignores_the_rest(a, b, size - 1) }
}

// std works out every CRC in 32 bits, and this one never leaves the low 16.
proof fn crc_fits(bytes: [u8], size: Int) {
  require 0 <= size <= bytes.size
  decreases size
  claim modbus_crc(bytes, size) <= 0xffff

  if size > 0 {
    crc_fits(bytes, size - 1)
    shifts_fit(modbus_crc(bytes, size - 1) ^ u32(bytes[size - 1]), 8)
  }
}

proof fn shifts_fit(register: u32, shifts: Int) {
  require register <= 0xffff, shifts >= 0
  decreases shifts
  claim crc.Crc.shift_bits(register, 0xa001, shifts) <= 0xffff

  if shifts > 0 { shifts_fit(register, shifts - 1) }
}

// The polynomial's top bit is set, so after a shift that bit says which one was shifted out.
proof fn shifts_lose_nothing(a: u32, b: u32, shifts: Int) {
  require a <= 0xffff, b <= 0xffff, shifts >= 0
  decreases shifts
  claim (crc.Crc.shift_bits(a, 0xa001, shifts) == crc.Crc.shift_bits(b, 0xa001, shifts)) == (a == b)

  if shifts > 0 {
    shifts_lose_nothing(a, b, shifts - 1)
    shifts_fit(a, shifts - 1)
    shifts_fit(b, shifts - 1)
  }
}
