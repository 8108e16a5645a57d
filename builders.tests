// Builds formats, readings and maps for the tests. What a test leaves out is the plainest choice:
// the holding registers, the high half first, no scale and no missing-value codes.

import ./formats { Characters, Encoding, Flag, Float, Format, Integer, Order, Scale }
import ./register_map { AddressRange, Reading, RegisterMap, ValueRange }
import ./rtu { Bank }

pub fn integer(
  encoding: Encoding,
  word_order: Order = :high_first,
  scale: Scale = Scale {},
  missing: [Int] = [],
) -> Format {
  :integer(Integer { encoding, word_order, scale, missing })
}

pub fn float(
  word_order: Order = :high_first,
  scale: Scale = Scale {},
  missing: [F32] = [],
) -> Format {
  :float(Float { word_order, scale, missing })
}

pub fn flag(bit: Int, missing: [Int] = []) -> Format { :flag(Flag { bit, missing }) }

pub fn text(registers: Int, byte_order: Order = :high_first) -> Format {
  :text(Characters { registers, byte_order })
}

pub fn read_only(name: Str, address: Int, format: Format, bank: Bank = :holding) -> Reading {
  Reading { name, bank, address, format }
}

pub fn setting(name: Str, address: Int, format: Format, lowest: F64, highest: F64) -> Reading {
  Reading { name, bank: :holding, address, format, writable: ValueRange { lowest, highest } }
}

pub fn writable_flag(name: Str, address: Int, bit: Int, missing: [Int] = []) -> Reading {
  setting(name, address, flag(bit, missing), 0.0, 1.0)
}

// A number of two registers, for a test that's only about where it lies.
pub fn counter(name: Str, address: Int) -> Reading { read_only(name, address, integer(:uint32)) }

pub fn writable_counter(name: Str, address: Int) -> Reading {
  setting(name, address, integer(:uint32), 0.0, 9.0)
}

pub fn forbid(first: Int, last: Int, bank: Bank = :holding) -> AddressRange {
  AddressRange { bank, first, last }
}

// It's unit 17, so each of its frames begins with 0x11.
pub fn device(
  readings: [Reading],
  forbidden: [AddressRange] = [],
  max_registers: Int = 32,
  max_write_registers: Int = 3,
) -> RegisterMap {
  RegisterMap { unit: 17, max_registers, forbidden, readings, max_write_registers }
}
