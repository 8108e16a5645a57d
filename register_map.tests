import ./builders { flag, float, integer, read_only, setting, text, writable_flag }

const empty = RegisterMap { unit: 1, max_registers: 125, readings: [] }

fn counter(name: Str, address: Int) -> Reading { read_only(name, address, integer(:uint32)) }

fn check_readings(readings: [Reading]) { RegisterMap { ..empty, readings }.check() }

fn check_range(first: Int, last: Int) {
  everything = AddressRange { bank: :input, first: 0, last: 65_535 }
  RegisterMap {
    ..empty,
    forbidden: [everything, AddressRange { bank: :input, first, last }],
  }.check()
}

test "the unit and the limit have to be ones that Modbus has" {
  RegisterMap { ..empty, unit: each(1, 247), max_registers: each(1, 125) }.check()
  expect RegisterMap { ..empty, unit: each(0, 248) }.check() fails :bad_unit
  expect RegisterMap { ..empty, max_registers: each(0, 126) }.check() fails :bad_limit
}

test "a backward range is refused, and not taken to forbid nothing" {
  check_range(7, 7)
  expect check_range(8, 7) fails :bad_range(1)
  expect check_range(-1, 7) fails :bad_range(1)
  expect check_range(7, 65_536) fails :bad_range(1)
}

test "all of a reading's registers need an address" {
  check_readings([counter("first", 0), counter("last", 65_534)])
  expect check_readings([counter("eggs", each(-1, 65_535, Int.max_value()))]) fails :bad_address(
    "eggs"
  )

  endless = read_only("model", 1, text(Int.max_value()))
  expect check_readings([endless]) fails :bad_address("model")
}

test "readings may share registers, but not a name" {
  check_readings([counter("eggs", 0), counter("Eggs", 0)])
  expect check_readings([
    counter("eggs", 0),
    counter("feed", 2),
    counter("eggs", 4),
  ]) fails :duplicate_name("eggs")
}

test "a flawed format is reported with its reading's name" {
  alarm = read_only("alarm", 0, flag(16))
  problem = BadMap.bad_format(BadFormat { name: "alarm", flaw: :bad_bit })
  expect check_readings([alarm]) fails :bad_format(BadFormat { name: "alarm", flaw: :bad_bit })
  expect "{problem}" == "alarm has a bit that isn't from 0 to 15"
}

fn writable_counter(name: Str, address: Int) -> Reading {
  setting(name, address, integer(:uint32), 0.0, 9.0)
}

fn check_settings(readings: [Reading], max_write_registers: Int = 2) {
  RegisterMap { ..empty, readings, max_write_registers }.check()
}

test "the write limit matters only if there's a setting" {
  check_settings([writable_counter("ration", 0)], each(1, 123))
  limit = each(-1, 0, 124)
  check_settings([counter("eggs", 0)], limit)
  expect check_settings(
    [counter("eggs", 0), writable_counter("ration", 2)],
    limit,
  ) fails :bad_write_limit
}

test "only a number or a flag in the holding registers can be writable" {
  ration = writable_counter("ration", 0)
  check_settings([Reading { ..ration, format: float() }])
  check_settings([writable_flag("ration", 0, 0)])

  bad = each(
    Reading { ..ration, bank: :input },
    Reading { ..writable_flag("ration", 0, 0), bank: :input },
    Reading { ..ration, format: text(1) },
  )
  expect check_settings([bad]) fails :cannot_be_writable("ration")
}

test "a setting's range may be one number, but not backward or endless" {
  check_settings([
    setting("one", 0, integer(:uint32), 7.0, 7.0),
    setting("all", 2, integer(:uint32), -F64.max_value(), F64.max_value()),
  ])

  (lowest, highest) = each(
    (32.0, 15.0),
    (-F64.infinity(), 0.0),
    (0.0, F64.infinity()),
    (F64.nan(), 0.0),
    (0.0, F64.nan()),
  )
  expect check_settings([
    setting("ration", 0, integer(:uint32), lowest, highest),
  ]) fails :bad_value_range("ration")
}

test "a setting may share its registers with a reading, but none with another setting" {
  others = [
    counter("eggs", 10),
    writable_counter("a", 10),
    writable_counter("above", 12),
    counter("feed", 12),
  ]
  check_settings(others + [writable_counter("below", 8)])
  expect check_settings(others + [writable_counter("b", each(9, 10, 11))]) fails :shared_register(
    Overlap { first: "a", second: "b" }
  )
}

test "a reading is held against each writable number that it reaches, wherever that's listed" {
  short = setting("short", 9, integer(:int16), 0.0, 9.0)
  single = setting("float", 3, float(), 0.0, 9.0)
  settings: List<Reading> = [short, writable_counter("long", 5), writable_flag("fan", 1, 0), single]
  numbers: List<(Text, List<Int>)> = [("float", [3, 4]), ("long", [5, 6]), ("short", [9])]

  (address, size) = (each(0..12), each(1..12))
  registers = List.filled_by(size, i => address + i)
  spoilers = numbers.filter(((_, own)) => own != registers and own.any(at => registers.has(at)))

  readings = settings + [read_only("model", address, text(size))]
  if spoilers.is_empty() {
    check_settings(readings)
  } else {
    expect check_settings(readings) fails :partial_overlap(both)
      and both == PartialOverlap { setting: spoilers[0].0, reading: "model" }
  }
}

test "a writable flag needs a write limit and a sound range, as a number does" {
  expect check_settings([writable_flag("fan", 0, 0)], each(0, 124)) fails :bad_write_limit
  backward = setting("fan", 0, flag(0), 1.0, 0.0)
  expect check_settings([backward]) fails :bad_value_range("fan")
}

test "writable flags may share a register, but not a bit" {
  flags = List.filled_by(32, i => writable_flag("f{i}", 10 + i % 2, i / 2))
  check_settings(flags + [read_only("polled", 10, flag(0)), counter("all", 10)])

  i = each(0..32)
  expect check_settings(flags + [writable_flag("again", 10 + i % 2, i / 2)]) fails :shared_bit(both)
    and both == Overlap { first: "f{i}", second: "again" }
}

test "a writable flag can't be in either register of a writable number" {
  check_settings([
    writable_flag("below", 9, 15),
    writable_counter("ration", 10),
    writable_flag("above", 12, 0),
  ])

  pair: List<Reading> = [
    writable_flag("fan", each(10, 11), each(0, 15)),
    writable_counter("ration", 10),
  ]
  readings = each(pair, pair.reversed())
  expect check_settings(readings) fails :shared_register(both)
    and both == Overlap { first: readings[0].name, second: readings[1].name }
}

test "of several mistakes in the settings, the one reported is that of the earliest setting" {
  sharing: List<Reading> = [writable_counter("a", 0), writable_counter("b", 1)]
  backward: List<Reading> = [setting("c", 8, integer(:uint16), 1.0, 0.0)]
  expect check_settings(sharing + backward) fails :shared_register(_)
  expect check_settings(backward + sharing) fails :bad_value_range("c")
}

test "the log says what's wrong with a map's settings" {
  expect "{BadMap.bad_write_limit}" == "max_write_registers isn't from 1 to 123"
  expect "{BadMap.cannot_be_writable("fan")}"
    == "fan is writable, but is a text or an input register"
  expect "{BadMap.bad_value_range("target")}" == "target has a range that's backward or not finite"
  expect "{BadMap.shared_register(Overlap { first: "a", second: "b" })}"
    == "the settings a and b share a register"
  expect "{BadMap.shared_bit(Overlap { first: "a", second: "b" })}"
    == "the settings a and b are the same bit"
  expect "{BadMap.partial_overlap(PartialOverlap { setting: "a", reading: "b" })}"
    == "the setting a overlaps b, but their registers aren't the same"
}
