import ./builders { device, flag, float, forbid, integer, read_only, setting, text, writable_flag }
import ./formats { Scale }
import ./helpers { answer, bytes, hex, masked, written }
import ./henhouse { plan, plan_error_text }
import ./register_map { BadMap, Overlap, ValueRange }
import ./request { Sample }
import ./write_helpers { expect_fault, flag_house, house, set, shown, write_complaint }

// ---- Numbers and their requests ----

test "one number is written by function 6" {
  expect shown(set(house(), [("target", 21.5)])) == ["11 06 00 0a 00 d7 eb 06: target 21.5"]
}

test "no changes give no requests" { expect set(house(), []).is_empty() }

test "neighbors share a request, up to the write limit" {
  pairs = [("ration", 1234.56), ("night_offset", -1.25), ("target", 21.25)]
  requests = set(house(), pairs)
  expect shown(requests) == [
    "11 10 00 0a 00 02 04 00 d5 ff f3 37 5d: target 21.3, night_offset -1.3",
    "11 10 00 0c 00 02 04 e2 40 00 01 51 56: ration 1234.56",
  ]

  expect shown(set(house(4), pairs)) == [
    "11 10 00 0a 00 04 08 00 d5 ff f3 e2 40 00 01 dc d5: target 21.3, night_offset -1.3, ration 1234.56",
  ]
}

test "a write never passes over a setting that wasn't named, or splits one" {
  pairs = [("target", 21.5), ("ration", 1234.56)]
  expect shown(set(house(4), pairs)) == [
    "11 06 00 0a 00 d7 eb 06: target 21.5",
    "11 10 00 0c 00 02 04 e2 40 00 01 51 56: ration 1234.56",
  ]
  expect_fault(house(1), pairs, "ration", :too_wide)
}

test "the longest write can end at the last address" {
  readings =
    List.filled_by(124, i => setting("s{i}", 65_412 + i, integer(:uint16), 0.0, 9.0)).reversed()
  requests = plan_writes(RegisterMap { ..house(123), readings }, readings.map(reading => Change {
    name: reading.name,
    number: 9.0,
  }))

  expect requests.map(request => request.frame().size) == [255, 8]
  expect written(requests[1].frame()) == [(65_535, 9)]
}

test "the write limit is apart from the read limit" {
  map = RegisterMap { ..house(), max_registers: 1 }
  expect set(map, [("ration", 1.0)]).size == 1
  expect plan(map, ["ration"]) fails :too_wide("ration")
}

// ---- Ranges and rounding ----

test "the top of a range" {
  expect shown(set(house(), [("ammonia_alarm", 25.1)]))
    == ["11 10 00 0f 00 02 04 41 c8 cc cd e6 78: ammonia_alarm 25.100000381469727"]
  expect shown(set(house(), [("target", 32.0)])) == ["11 06 00 0a 01 40 ab 38: target 32"]
  expect_fault(house(), [("target", each(32.01, F64.nan()))], "target", :out_of_range)
}

test "a scale with an offset" {
  expect shown(set(house(), [("brooder", 19.8)])) == ["11 06 00 1e 00 44 eb 6f: brooder 20"]
  expect_fault(house(), [("brooder", 21.0)], "brooder", :out_of_range)
}

test "rounding is in doubles, where some decimal halves are just under a half" {
  map = device([setting("dose", 5, integer(:uint16, scale: Scale { divisor: 100 }), 0.0, 1.0)])
  expect shown(set(map, [("dose", 0.125)])) == ["11 06 00 05 00 0d 5a 9e: dose 0.13"]
  expect shown(set(map, [("dose", 0.145)])) == ["11 06 00 05 00 0e 1a 9f: dose 0.14"]
}

test "a number in range may still not be one that the register can take" {
  expect shown(set(house(), [("airflow", 65_535.0)])) == ["11 06 00 28 ff ff 0a e2: airflow 65535"]
  expect_fault(house(), [("airflow", 65_536.0)], "airflow", :does_not_fit)
  expect_fault(house(), [("airflow", each(9999.0, 9998.6))], "airflow", :missing_code)
}

fn ammonia() -> Reading { setting("ammonia", 15, float(), 5.1, 25.1) }

test "a float that was set to an end of its range can be written back as it polls" {
  map = device([ammonia()])
  expect shown(set(map, [("ammonia", each(25.1, 25.100000381469727, 25.10000038))]))
    == ["11 10 00 0f 00 02 04 41 c8 cc cd e6 78: ammonia 25.100000381469727"]
  expect shown(set(map, [("ammonia", each(5.1, 5.099999904632568))]))
    == ["11 10 00 0f 00 02 04 40 a3 33 33 56 28: ammonia 5.099999904632568"]
}

test "the next float beyond either end is out of range, and an integer gets no exception" {
  expect_fault(
    device([ammonia()]),
    [("ammonia", each(25.100002, 5.099999))],
    "ammonia",
    :out_of_range,
  )
  expect_fault(house(), [("target", 32.01)], "target", :out_of_range)
}

test "a float's ends can be written back though its scale turns them around" {
  format = float(:low_first, Scale { multiplier: -1, divisor: 10 })
  map = device([setting("vacuum", 20, format, -2.51, -0.51)])
  expect shown(set(map, [("vacuum", each(-2.51, -2.5100000381469725))]))
    == ["11 10 00 14 00 02 04 cc cd 41 c8 38 f9: vacuum -2.5100000381469725"]
  expect shown(set(map, [("vacuum", each(-0.51, -0.5099999904632568))]))
    == ["11 10 00 14 00 02 04 33 33 40 a3 29 62: vacuum -0.5099999904632568"]
  expect_fault(map, [("vacuum", each(-2.5100002, -0.5099999))], "vacuum", :out_of_range)
}

// ---- Flags and their requests ----

test "one flag is switched on or off" {
  expect shown(set(flag_house(), [("lights", 1.0)])) == ["11 16 00 0b ff fe 00 01 c2 ef: lights 1"]

  off = set(flag_house(), [("lights", each(0.0, -0.0))])
  expect shown(off) == ["11 16 00 0b ff fe 00 00 03 2f: lights 0"]
  expect off[0].settings()[0].value.bits() == 0
}

test "the flags of a register share a request, and leave its other bits alone" {
  map = flag_house(each(3, 1))
  requests = set(map, [("feeder", 1.0), ("lights", 0.0)])
  expect shown(requests) == ["11 16 00 0b ff f6 00 08 83 2b: lights 0, feeder 1"]
  expect masked(requests[0].frame(), 0x0101) == 0x0108

  poll = plan(map, ["lights", "feeder", "door_open"])[0]
  expect poll.decode(answer(poll.frame(), (_, _) => 0x0108)) == :samples([
    Sample { name: "feeder", value: :flag(true) },
    Sample { name: "lights", value: :flag(false) },
    Sample { name: "door_open", value: :flag(true) },
  ])
}

test "flags take their place among numbers by address, and never share a request with one" {
  pairs = [("alarm_reset", 1.0), ("night_offset", -1.5), ("lights", 1.0), ("target", 21.5)]
  expect shown(set(flag_house(), pairs)) == [
    "11 06 00 0a 00 d7 eb 06: target 21.5",
    "11 16 00 0b ff fe 00 01 c2 ef: lights 1",
    "11 06 00 0c ff f1 cb 2d: night_offset -1.5",
    "11 16 00 0d 7f ff 80 00 92 ef: alarm_reset 1",
  ]
}

// ---- A flag's missing-value codes ----

fn with_codes_for_lights(missing: [Int]) -> RegisterMap {
  var map = flag_house()
  map.readings[2] = writable_flag("lights", 11, 0, missing)
  map
}

// If the register held 0xfffe, turning the lights on would make them poll as absent.
test "a flag isn't switched if that could leave one of its codes, however that's written" {
  map = with_codes_for_lights([0x0100, each(0xffff, -1)])
  expect_fault(map, [("target", 21.5), ("lights", each(1.0, 0.0))], "lights", :missing_code)
  expect_fault(map, [("feeder", 1.0), ("lights", 1.0)], "lights", :missing_code)
  expect_fault(map, [("alarm_reset", 1.0), ("lights", 1.0)], "lights", :missing_code)
}

test "a flag with codes is switched if any named bit of its register rules them out" {
  all_on = with_codes_for_lights([0xffff])
  all_off = with_codes_for_lights([0])
  expect shown(set(all_on, [("lights", 0.0)])) == ["11 16 00 0b ff fe 00 00 03 2f: lights 0"]
  expect shown(set(all_off, [("lights", 1.0)])) == ["11 16 00 0b ff fe 00 01 c2 ef: lights 1"]
  expect shown(set(all_on, [("lights", 1.0), ("feeder", 0.0)]))
    == ["11 16 00 0b ff f6 00 01 43 2d: lights 1, feeder 0"]
  expect shown(set(all_off, [("lights", 0.0), ("feeder", 1.0)]))
    == ["11 16 00 0b ff f6 00 08 83 2b: lights 0, feeder 1"]
}

test "the codes of a flag that isn't named don't stop another" {
  expect set(with_codes_for_lights([0xffff, 0]), [("feeder", each(1.0, 0.0))]).size == 1
}

test "a flag that its codes stop both ways can be mapped twice, to poll it and to switch it" {
  codes = [0, 0xffff]
  stuck = device([writable_flag("lights", 17, 0, codes)])
  expect_fault(stuck, [("lights", each(1.0, 0.0))], "lights", :missing_code)

  map = device([read_only("lights", 17, flag(0, codes)), writable_flag("lights_switch", 17, 0)])
  expect shown(set(map, [("lights_switch", 1.0)]))
    == ["11 16 00 11 ff fe 00 01 9b 2d: lights_switch 1"]
  expect shown(set(map, [("lights_switch", 0.0)]))
    == ["11 16 00 11 ff fe 00 00 5a ed: lights_switch 0"]
  expect plan(map, ["lights", "lights_switch"])[0].decode(bytes("11 03 02 ff ff 78 37"))
    == :samples([
      Sample { name: "lights", value: :absent },
      Sample { name: "lights_switch", value: :flag(true) },
    ])
}

// ---- Forbidden addresses ----

test "only a forbidden holding register stops a write, at either end of a setting" {
  forbidding = [forbid(14, 14), forbid(0, 99, :input), forbid(2, 11), forbid(3, 4)]
  map = RegisterMap { ..house(), forbidden: forbidding }
  expect set(map, [("ration", 1.0), ("ammonia_alarm", 9.0)]).size == 2
  expect_fault(map, [("night_offset", 1.0)], "night_offset", :forbidden)

  address = each(12, 13)
  half = forbid(address, address)
  expect_fault(
    RegisterMap { ..map, forbidden: forbidding + [half] },
    [("ration", 1.0)],
    "ration",
    :forbidden,
  )
}

test "numbers and flags are written and polled between forbidden ranges that are in any order" {
  readings = [
    setting("a", 10, integer(:uint16), 0.0, 9.0),
    setting("b", 14, integer(:uint16), 0.0, 9.0),
    writable_flag("lights", 11, 0),
    writable_flag("fan", 12, 15),
  ]
  map = device(readings, [forbid(13, 13), forbid(0, 9), forbid(15, 99), forbid(0, 99, :input)])
  expect shown(set(map, [("b", 2.0), ("fan", 1.0), ("lights", 0.0), ("a", 1.0)])) == [
    "11 06 00 0a 00 01 6a 98: a 1",
    "11 16 00 0b ff fe 00 00 03 2f: lights 0",
    "11 16 00 0c 7f ff 80 00 af 2f: fan 1",
    "11 06 00 0e 00 02 6b 58: b 2",
  ]
  expect plan(map, ["a", "b", "lights", "fan"]).map(request => hex(request.frame()))
    == ["11 03 00 0a 00 03 27 59", "11 03 00 0e 00 01 e7 59"]
}

test "of the settings that can't be reached, the lowest by address and then by bit is named" {
  map = RegisterMap { ..flag_house(), forbidden: [forbid(11, 12)] }
  expect_fault(map, [("night_offset", 1.0), ("feeder", 1.0), ("lights", 1.0)], "lights", :forbidden)
}

// ---- Bad changes and bad maps ----

test "one bad change fails them all, and is the one that's named" {
  (name, number, fault) = each(
    ("heater", 1.0, Fault.forbidden),
    ("flock_age", 30.0, Fault.not_writable),
    ("Target", 21.5, Fault.unknown_name),
    ("target", 21.5, Fault.given_twice),
  )
  expect_fault(house(), [("target", 21.5), (name, number)], name, fault)
  expect_fault(house(), [(name, number), ("target", 21.5)], name, fault)
}

test "one bad flag fails every change, and is the one that's named" {
  (name, number, fault) = each(
    ("lights", 0.5, Fault.does_not_fit),
    ("lights", 2.0, Fault.out_of_range),
    ("lights", F64.nan(), Fault.out_of_range),
    ("alarm_reset", 0.0, Fault.out_of_range),
    ("door_open", 1.0, Fault.not_writable),
    ("heater_on", 1.0, Fault.forbidden),
  )
  expect_fault(flag_house(), [("target", 21.5), (name, number)], name, fault)
  expect_fault(
    flag_house(),
    [("target", 21.5), ("lights", 1.0), ("lights", 1.0)],
    "lights",
    :given_twice,
  )
}

// A mistake fails every plan, whether it asks for all of the map or for nothing.
fn expect_mistake(map: RegisterMap, mistake: BadMap) {
  for names in [map.readings.map(reading => reading.name), []] {
    changes = names.map(name => Change { name, number: 1.0 })
    expect plan(map, names) fails :bad_map(found) and found == mistake
    expect plan_writes(map, changes) fails :bad_map(problem) and problem == mistake
  }

  // It also comes before a name that the map doesn't have.
  expect plan(map, ["foxes"]) fails :bad_map(found) and found == mistake
  expect set(map, [("foxes", 1.0)]) fails :bad_map(problem) and problem == mistake
}

test "a mistake in the settings fails a poll as well as a write" {
  expect_mistake(house(each(0, 124)), :bad_write_limit)

  var in_input = house(), backward = house(), shared = house()
  in_input.readings[0].bank = :input
  expect_mistake(in_input, :cannot_be_writable("target"))
  backward.readings[0].writable = ValueRange { lowest: 32.0, highest: 15.0 }
  expect_mistake(backward, :bad_value_range("target"))
  shared.readings[1].address = 13
  expect_mistake(shared, :shared_register(Overlap { first: "night_offset", second: "ration" }))
}

test "two writable flags on one bit, or one in the input registers, are a mistake in the map" {
  var same_bit = flag_house(), in_input = flag_house()
  same_bit.readings[1] = writable_flag("feeder", 11, 0)
  expect_mistake(same_bit, :shared_bit(Overlap { first: "feeder", second: "lights" }))
  in_input.readings[2].bank = :input
  expect_mistake(in_input, :cannot_be_writable("lights"))
}

test "a map with no settings needs no write limit, and polls the same" {
  readings = house().readings.map(reading => Reading { ..reading, writable: none })
  plain = RegisterMap { unit: 17, max_registers: 125, forbidden: house().forbidden, readings }
  expect_fault(plain, [("target", 21.5)], "target", :not_writable)

  requests = plan(each(plain, house()), ["target", "ration", "flock_age"])
  expect requests.map(request => (request.query.start, request.query.count, request.names()))
    == [(10, 4, ["target", "ration"]), (50, 1, ["flock_age"])]
}
