import ./builders {
  counter, device, flag, float, integer, read_only, setting, text, writable_counter, writable_flag,
}
import ./formats { Scale }
import ./helpers { bytes }
import ./henhouse { plan, plan_error_text }
import ./request { Sample }
import ./write_helpers { set, shown, write_complaint }

fn check_map(readings: [Reading]) { device(readings).check() }

// ---- Two settings ----

test "a writable number may have exactly a reading's registers, but none of another setting's" {
  others = [
    counter("eggs", 10),
    writable_counter("a", 10),
    writable_counter("above", 12),
    counter("feed", 12),
  ]
  check_map(others + [writable_counter("below", 8)])
  expect check_map(others + [writable_counter("b", each(9, 10, 11))]) fails :shared_register(
    Overlap { first: "a", second: "b" }
  )
}

test "a writable flag can't be in either register of a writable number" {
  check_map([
    writable_flag("below", 9, 15),
    writable_counter("ration", 10),
    writable_flag("above", 12, 0),
  ])

  pair: List<Reading> = [
    writable_flag("fan", each(10, 11), each(0, 15)),
    writable_counter("ration", 10),
  ]
  readings = each(pair, pair.reversed())
  expect check_map(readings) fails :shared_register(both)
    and both == Overlap { first: readings[0].name, second: readings[1].name }
}

test "writable flags may share a register, but not a bit" {
  flags = List.filled_by(32, i => writable_flag("f{i}", 10 + i % 2, i / 2))
  check_map(flags + [read_only("polled", 10, flag(0)), counter("all", 10)])

  i = each(0..32)
  expect check_map(flags + [writable_flag("again", 10 + i % 2, i / 2)]) fails :shared_bit(both)
    and both == Overlap { first: "f{i}", second: "again" }
}

// ---- A setting and a reading that isn't writable ----

test "a reading is held against each writable number that it reaches, wherever that's listed" {
  short = setting("short", 9, integer(:int16), 0.0, 9.0)
  single = setting("float", 3, float(), 0.0, 9.0)
  settings: List<Reading> = [short, writable_counter("long", 5), writable_flag("fan", 1, 0), single]
  numbers: List<(Text, List<Int>)> = [("float", [3, 4]), ("long", [5, 6]), ("short", [9])]

  (address, size) = (each(0..12), each(1..12))
  registers = List.filled_by(size, i => address + i)
  spoilers = numbers.filter(((_, own)) => own != registers and own.any(at => registers.has(at)))

  readings = settings + [read_only("model", address, text(size))]
  if spoilers.is_empty() {
    check_map(readings)
  } else {
    expect check_map(readings) fails :partial_overlap(both)
      and both == PartialOverlap { setting: spoilers[0].0, reading: "model" }
  }
}

fn ration() -> Reading {
  setting("ration", 12, integer(:uint32, scale: Scale { divisor: 100 }), 0.0, 5000.0)
}

test "a setting over part of a number or a text that isn't writable is a mistake that names both" {
  (address, format) =
    each((13, integer(:uint16)), (12, integer(:uint16)), (11, integer(:uint32)), (10, text(6)))
  pair: List<Reading> = [ration(), read_only("flock_age", address, format)]
  map = device(each(pair, pair.reversed()))

  expect plan(map, []) fails :bad_map(_)
  expect set(map, [("ration", 1234.56)]) fails :bad_map(problem)
    and "{problem}".contains("ration")
    and "{problem}".contains("flock_age")
}

test "a setting may lie on the very same registers, around a flag, or beside anything" {
  map = device([
    ration(),
    read_only("ration_raw", 12, integer(:uint32, :low_first)),
    read_only("odd", 13, flag(0)),
    read_only("flock_age", 14, integer(:uint16)),
    read_only("eggs", 13, integer(:uint16), :input),
    read_only("status", 20, integer(:uint32)),
    writable_flag("lights", 21, 0),
  ])
  expect shown(set(map, [("ration", 1234.56)]))
    == ["11 10 00 0c 00 02 04 00 01 e2 40 bf aa: ration 1234.56"]
}

test "a text changes with a number on exactly its registers, and can't have one more" {
  tag = setting("tag", 12, integer(:uint32), 0.0, 4_294_967_295.0)
  map = device([tag, read_only("label", 12, text(2))])
  expect shown(set(map, [("tag", 1_214_606_963.0)]))
    == ["11 10 00 0c 00 02 04 48 65 6e 73 cd 00: tag 1214606963"]
  expect plan(map, ["tag", "label"])[0].decode(bytes("11 03 04 48 65 6e 73 81 c8")) == :samples([
    Sample { name: "tag", value: :measurement(1_214_606_963.0) },
    Sample { name: "label", value: :text("Hens") },
  ])

  longer = device([tag, read_only("label", 12, text(3))])
  message = "bad register map: the setting tag overlaps label, but their registers aren't the same"
  expect write_complaint(longer, [("tag", 1_214_606_963.0)]) == message
  expect plan(longer, ["tag", "label"]) fails :bad_map(problem)
    and plan_error_text(:bad_map(problem)) == message
}
