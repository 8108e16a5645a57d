import ./formats { Characters, Flag, Integer }

const empty = RegisterMap { unit: 1, max_registers: 125, readings: [] }

fn counter(name: Str, address: Int) -> Reading {
  Reading { name, bank: :holding, address, format: :integer(Integer { encoding: :uint32 }) }
}

fn check_readings(readings: [Reading]) { RegisterMap { ..empty, readings }.check() }

fn check_range(first: Int, last: Int) {
  everything = AddressRange { bank: :input, first: 0, last: 65_535 }
  RegisterMap {
    ..empty,
    forbidden: [everything, AddressRange { bank: :input, first, last }],
  }.check()
}

test "the unit and the limit have to be ones that Modbus has" {
  RegisterMap { ..empty, unit: each(1, 247), max_registers: each(1, 125) }.check()
  expect RegisterMap { ..empty, unit: each(0, 248) }.check() fails :bad_unit
  expect RegisterMap { ..empty, max_registers: each(0, 126) }.check() fails :bad_limit
}

test "a backward range is refused, and not taken to forbid nothing" {
  check_range(7, 7)
  expect check_range(8, 7) fails :bad_range(1)
  expect check_range(-1, 7) fails :bad_range(1)
  expect check_range(7, 65_536) fails :bad_range(1)
}

test "all of a reading's registers need an address" {
  check_readings([counter("first", 0), counter("last", 65_534)])
  expect check_readings([counter("eggs", each(-1, 65_535, Int.max_value()))]) fails :bad_address(
    "eggs"
  )

  endless = Format.text(Characters { registers: Int.max_value() })
  expect check_readings([Reading { ..counter("model", 1), format: endless }]) fails :bad_address(
    "model"
  )
}

test "readings may share registers, but not a name" {
  check_readings([counter("eggs", 0), counter("Eggs", 0)])
  expect check_readings([
    counter("eggs", 0),
    counter("feed", 2),
    counter("eggs", 4),
  ]) fails :duplicate_name("eggs")
}

test "a flawed format is reported with its reading's name" {
  alarm = Reading { ..counter("alarm", 0), format: :flag(Flag { bit: 16 }) }
  problem = BadMap.bad_format(BadFormat { name: "alarm", flaw: :bad_bit })
  expect check_readings([alarm]) fails :bad_format(BadFormat { name: "alarm", flaw: :bad_bit })
  expect "{problem}" == "alarm has a bit that isn't from 0 to 15"
}
