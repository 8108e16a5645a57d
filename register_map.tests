import ./builders {
  counter, flag, float, integer, read_only, setting, text, writable_counter, writable_flag,
}

const empty = RegisterMap { unit: 1, max_registers: 125, readings: [] }

fn check_readings(readings: [Reading], max_write_registers: Int = 2) {
  RegisterMap { ..empty, readings, max_write_registers }.check()
}

fn check_range(first: Int, last: Int) {
  everything = AddressRange { bank: :input, first: 0, last: 65_535 }
  RegisterMap {
    ..empty,
    forbidden: [everything, AddressRange { bank: :input, first, last }],
  }.check()
}

test "the unit and the limit have to be ones that Modbus has" {
  RegisterMap { ..empty, unit: each(1, 247), max_registers: each(1, 125) }.check()
  expect RegisterMap { ..empty, unit: each(0, 248) }.check() fails :bad_unit
  expect RegisterMap { ..empty, max_registers: each(0, 126) }.check() fails :bad_limit
}

test "a backward range is refused, and not taken to forbid nothing" {
  check_range(7, 7)
  expect check_range(8, 7) fails :bad_range(1)
  expect check_range(-1, 7) fails :bad_range(1)
  expect check_range(7, 65_536) fails :bad_range(1)
}

test "all of a reading's registers need an address" {
  check_readings([counter("first", 0), counter("last", 65_534)])
  expect check_readings([counter("eggs", each(-1, 65_535, Int.max_value()))]) fails :bad_address(
    "eggs"
  )

  endless = read_only("model", 1, text(Int.max_value()))
  expect check_readings([endless]) fails :bad_address("model")
}

test "readings may share registers, but not a name" {
  check_readings([counter("eggs", 0), counter("Eggs", 0)])
  expect check_readings([
    counter("eggs", 0),
    counter("feed", 2),
    counter("eggs", 4),
  ]) fails :duplicate_name("eggs")
}

test "a flawed format is reported with its reading's name" {
  alarm = read_only("alarm", 0, flag(16))
  problem = BadMap.bad_format(BadFormat { name: "alarm", flaw: :bad_bit })
  expect check_readings([alarm]) fails :bad_format(BadFormat { name: "alarm", flaw: :bad_bit })
  expect "{problem}" == "alarm has a bit that isn't from 0 to 15"
}

test "the write limit matters only if there's a setting" {
  check_readings([writable_counter("ration", 0)], each(1, 123))
  limit = each(-1, 0, 124)
  check_readings([counter("eggs", 0)], limit)
  expect check_readings(
    [counter("eggs", 0), writable_counter("ration", 2)],
    limit,
  ) fails :bad_write_limit
}

test "only a number or a flag in the holding registers can be writable" {
  ration = writable_counter("ration", 0)
  check_readings([Reading { ..ration, format: float() }])
  check_readings([writable_flag("ration", 0, 0)])

  bad = each(
    Reading { ..ration, bank: :input },
    Reading { ..writable_flag("ration", 0, 0), bank: :input },
    Reading { ..ration, format: text(1) },
  )
  expect check_readings([bad]) fails :cannot_be_writable("ration")
}

test "a setting's range may be one number, but not backward or endless" {
  check_readings([
    setting("one", 0, integer(:uint32), 7.0, 7.0),
    setting("all", 2, integer(:uint32), -F64.max_value(), F64.max_value()),
  ])

  (lowest, highest) = each(
    (32.0, 15.0),
    (-F64.infinity(), 0.0),
    (0.0, F64.infinity()),
    (F64.nan(), 0.0),
    (0.0, F64.nan()),
  )
  expect check_readings([
    setting("ration", 0, integer(:uint32), lowest, highest),
  ]) fails :bad_value_range("ration")
}

test "a writable flag needs a write limit and a sound range, as a number does" {
  expect check_readings([writable_flag("fan", 0, 0)], each(0, 124)) fails :bad_write_limit
  backward = setting("fan", 0, flag(0), 1.0, 0.0)
  expect check_readings([backward]) fails :bad_value_range("fan")
}

test "of several mistakes in the settings, the one reported is that of the earliest setting" {
  sharing: List<Reading> = [writable_counter("a", 0), writable_counter("b", 1)]
  backward: List<Reading> = [setting("c", 8, integer(:uint16), 1.0, 0.0)]
  expect check_readings(sharing + backward) fails :shared_register(_)
  expect check_readings(backward + sharing) fails :bad_value_range("c")
}

test "the log says what's wrong with a map's settings" {
  expect "{BadMap.bad_write_limit}" == "max_write_registers isn't from 1 to 123"
  expect "{BadMap.cannot_be_writable("fan")}"
    == "fan is writable, but is a text or an input register"
  expect "{BadMap.bad_value_range("target")}" == "target has a range that's backward or not finite"
  expect "{BadMap.shared_register(Overlap { first: "a", second: "b" })}"
    == "the settings a and b share a register"
  expect "{BadMap.shared_bit(Overlap { first: "a", second: "b" })}"
    == "the settings a and b are the same bit"
  expect "{BadMap.partial_overlap(PartialOverlap { setting: "a", reading: "b" })}"
    == "the setting a overlaps b, but their registers aren't the same"
}
