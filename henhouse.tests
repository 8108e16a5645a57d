import ./builders { device, flag, forbid, integer, read_only, text }
import ./formats { Format, Scale }
import ./helpers { answer, hex }
import ./register_map { AddressRange }
import ./request { Sample }

fn span(name: Str, address: Int, registers: Int, bank: Bank = :holding) -> Reading {
  read_only(name, address, text(registers), bank)
}

// A device that sends this many registers at once, and takes no writes.
fn with_limit(
  max_registers: Int,
  readings: [Reading],
  forbidden: [AddressRange] = [],
) -> RegisterMap {
  device(readings, forbidden, max_registers, max_write_registers: 0)
}

fn plan_all(map: RegisterMap) -> List<Request> {
  plan(map, map.readings.map(reading => reading.name))
}

// The function, first address and count, as the device would read them off the wire.
fn on_wire(request: Request) -> (Int, Int, Int) {
  frame = request.frame()
  (frame[1], Int(frame[2]) * 256 + frame[3], Int(frame[4]) * 256 + frame[5])
}

fn reads(map: RegisterMap) -> List<(Int, Int, Int)> { plan_all(map).map(each => on_wire(each)) }

fn frames_and_names(map: RegisterMap) -> List<(Text, List<Text>)> {
  plan_all(map).map(request => (hex(request.frame()), request.names()))
}

test "a request reads through a gap, unless it's forbidden" {
  readings = [span("b", 9, 1), span("a", 2, 2)]
  expect reads(with_limit(125, readings)) == [(3, 2, 8)]
  expect reads(with_limit(125, readings, [forbid(each(4, 8), 8)])) == [(3, 2, 2), (3, 9, 1)]
  expect reads(with_limit(125, readings, [forbid(10, 20), forbid(0, 1), forbid(4, 8, :input)]))
    == [(3, 2, 8)]
}

test "a value that would cross the limit goes whole into the next request" {
  readings = [span("a", 0, 1), span("b", 124, 2)]
  expect reads(with_limit(125, readings)) == [(3, 0, 1), (3, 124, 2)]
  expect reads(with_limit(125, [span("a", 1, 1), readings[1]])) == [(3, 1, 125)]
}

test "a request is filled to the limit, even if that isn't the least time on the wire" {
  word = integer(:uint16)
  map = with_limit(125, [
    read_only("a", 0, word),
    read_only("b", 124, word),
    read_only("c", 125, word),
  ])
  expect frames_and_names(map)
    == [("11 03 00 00 00 7d 87 7b", ["a", "b"]), ("11 03 00 7d 00 01 16 82", ["c"])]
}

test "values that overlap are each fetched whole" {
  expect reads(with_limit(2, [span("a", 0, 2), span("b", 1, 2)])) == [(3, 0, 2), (3, 1, 2)]
}

test "the banks never share a request, and the last address can be read" {
  readings = [span("a", 65_535, 1, :input), span("b", 65_534, 2)]
  expect reads(with_limit(125, readings)) == [(3, 65_534, 2), (4, 65_535, 1)]
}

test "readings at one address are in the map's order, whatever their names and widths" {
  map = with_limit(4, [span("m", 5, 2), span("z", 5, 1), span("a", 5, 3), span("low", 4, 1)])
  expect plan(map, ["a", "z", "low", "m"]).map(each => each.names()) == [["low", "m", "z", "a"]]
}

test "the map's order also holds across requests, though a later reading would fit an earlier one" {
  map = with_limit(2, [span("m", 1, 1), span("z", 1, 2), span("a", 1, 1), span("low", 0, 1)])
  expect plan_all(map).map(each => each.names()) == [["low", "m"], ["z", "a"]]
}

test "two flags of one register are in different requests if a wider reading is listed between" {
  (age, status) = (read_only("age", 0, integer(:uint16)), read_only("status", 2, integer(:uint32)))
  (fan, auger) = (read_only("fan", 2, flag(0)), read_only("auger", 2, flag(3)))
  (first, second) = ("11 03 00 00 00 03 07 5b", "11 03 00 02 00 02 67 5b")
  expect frames_and_names(with_limit(3, [age, fan, status, auger]))
    == [(first, ["age", "fan"]), (second, ["status", "auger"])]
  expect frames_and_names(with_limit(3, [age, fan, auger, status]))
    == [(first, ["age", "fan", "auger"]), (second, ["status"])]
}

// A sort may treat a short list differently from a long one.
test "a long map keeps its order at each address" {
  map = with_limit(125, List.filled_by(600, i => span("r{i * 77 % 600}", i * 7 % 5, 1 + i % 3)))
  names = map.readings.map(reading => reading.name).reversed()
  expect returned_names(plan(map, names)) == names_in_order(map, names)
}

test "only what's wanted is fetched, once" {
  map = with_limit(
    4,
    [span("a", 0, 1), span("b", 1, 1), span("wide", 2, 9), span("c", 20, 1)],
    [forbid(20, 20)],
  )
  expect plan(map, []).is_empty()
  expect plan(map, ["b", "b"]).map(each => (on_wire(each), each.names())) == [((3, 1, 1), ["b"])]
}

test "a reading that can't be fetched fails the plan" {
  map = with_limit(4, [span("a", 0, 1), span("wide", 1, 5), span("c", 20, 3)], [forbid(21, 21)])
  expect plan(map, ["a", "A"]) fails :unknown_name("A")
  expect plan(map, ["a", "wide"]) fails :too_wide("wide")
  expect plan(map, ["a", "c"]) fails :forbidden("c")
  expect plan(with_limit(0, []), []) fails :bad_map(:bad_limit)
  expect plan_error_text(:forbidden("c")) == "c is at a forbidden address"
}

fn poll_complaint(map: RegisterMap, wanted: [Text] = []) -> Text {
  _ = plan(map, wanted) catch problem { return plan_error_text(problem) }
  "no complaint"
}

test "the log says which wanted reading can't be fetched, and why" {
  map = with_limit(4, [span("a", 0, 1), span("wide", 1, 5), span("c", 20, 3)], [forbid(21, 21)])
  expect poll_complaint(map, ["a", "foxes"]) == "the map has no reading named foxes"
  expect poll_complaint(map, ["a", "wide"])
    == "wide has more registers than the device sends at once"
  expect poll_complaint(map, ["a", "c"]) == "c is at a forbidden address"
}

test "the log says where a map's mistake is, though nothing is wanted" {
  a = span("a", 0, 1)
  expect poll_complaint(RegisterMap { ..with_limit(4, [a]), unit: 0 })
    == "bad register map: the unit isn't from 1 to 247"
  expect poll_complaint(with_limit(126, [a]))
    == "bad register map: max_registers isn't from 1 to 125"
  expect poll_complaint(with_limit(4, [a], [forbid(5, 6), forbid(9, 8), forbid(7, 7)]))
    == "bad register map: forbidden[1] is backward, or outside 0 to 65535"
  expect poll_complaint(with_limit(4, [span("b", 1, 1), a, a]))
    == "bad register map: two readings are named a"
  expect poll_complaint(with_limit(4, [a, span("b", 65_535, 2)]))
    == "bad register map: b has a register outside 0 to 65535"
}

fn complaint_about(format: Format) -> Text {
  poll_complaint(with_limit(4, [span("a", 0, 1), read_only("b", 1, format)]))
}

test "the log says what's wrong with a format" {
  expect complaint_about(integer(:int16, scale: Scale { divisor: 0 }))
    == "bad register map: b has a multiplier or a divisor of 0"
  expect complaint_about(integer(:int16, missing: [0x1_0000]))
    == "bad register map: b has a missing-value code that its registers can't hold"
  expect complaint_about(flag(16)) == "bad register map: b has a bit that isn't from 0 to 15"
  expect complaint_about(text(0)) == "bad register map: b is a text of less than one register"
}

test "a short forbidden range inside a long one doesn't hide it" {
  expect plan_all(
    with_limit(9, [span("a", 50, 1)], [forbid(2, 3), forbid(0, 99)])
  ) fails :forbidden("a")
}

test "a poll, from names to values" {
  eggs = read_only("eggs", 300, integer(:uint32))
  fan = read_only("fan", 5, flag(2), :input)
  replies = plan(with_limit(125, [fan, eggs]), ["fan", "eggs"])
    .map(each => each.decode(answer(each.frame(), (_, address) => u16(address))))
  expect replies == [
    :samples([Sample { name: "eggs", value: :measurement(300.0 * 65_536.0 + 301.0) }]),
    :samples([Sample { name: "fan", value: :flag(true) }]),
  ]
}

// A device so small that readings and forbidden ranges often touch and overlap.
type Place = Int where 0 <= it < 14
type Width = Int where 1 <= it <= 4
type Limit = Int where 1 <= it <= 8
data Patch { bank: Bank, address: Place, width: Width }

fn small_device(limit: Limit, patches: [Patch], gaps: [Patch]) -> RegisterMap {
  readings = List.filled_by(min(patches.size, 8), i => {
    span("r{i}", patches[i].address, patches[i].width, patches[i].bank)
  })

  ranges =
    gaps.first_items(3).map(each => forbid(each.address, each.address + each.width - 1, each.bank))
  with_limit(limit, readings, ranges)
}

fn is_allowed(map: RegisterMap, bank: Bank, start: Int, count: Int) -> Bool {
  for address in start..start + count {
    if map.forbidden.any(range => range.bank == bank and range.first <= address <= range.last) {
      return false
    }
  }

  count <= map.max_registers
}

fn is_inside(reading: Reading, bank: Bank, start: Int, count: Int) -> Bool {
  :text(characters) = reading.format else panic("a small device only has spans")
  reading.bank == bank
    and start <= reading.address
    and reading.address + characters.registers <= start + count
}

// Tries every combination of allowed requests. A set of readings is a number with a bit for each.
fn fewest_requests(map: RegisterMap) -> Int? {
  var choices = Set<Int>()
  for bank in Bank.all {
    for start in 0..17 {
      for count in 1..=8 {
        if not is_allowed(map, bank, start, count) { continue }
        var fetched = 0
        for i, reading in map.readings {
          if is_inside(reading, bank, start, count) { fetched += 1 << i }
        }

        choices.add(fetched)
      }
    }
  }

  var reached = Set.of([0])
  for used in 0..=map.readings.size {
    if reached.has((1 << map.readings.size) - 1) { return used }
    for before in reached.keys() { reached.extend(choices.map(fetched => before | fetched)) }
  }

  none
}

fn expect_best_plan(map: RegisterMap) {
  fewest = fewest_requests(map) else {
    expect plan_all(map) fails :too_wide(_) | :forbidden(_)
    return
  }

  requests = plan_all(map)
  expect requests.size == fewest
  expect requests.flat_map(each => each.names()).sorted() == map.readings.map(each => each.name)
  for request in requests {
    (function, start, count) = on_wire(request)
    bank: Bank = if function == 3 { :holding } else { :input }
    expect is_allowed(map, bank, start, count)

    // It holds its readings, and begins and ends with a register of one of them.
    own = map.readings.filter(reading => request.names().has(reading.name))
    expect own.all(reading => is_inside(reading, bank, start, count))
    expect not own.all(reading => is_inside(reading, bank, start + 1, count - 1))
    expect not own.all(reading => is_inside(reading, bank, start, count - 1))
  }
}

test "a plan is as small as a search of all plans finds" (
  limit: Limit,
  patches: List<Patch>,
  gaps: List<Patch>,
) {
  map = small_device(limit, patches, gaps)
  expect_best_plan(map)

  // Most maps have a reading that can't be fetched, so also try this one without those.
  fetchable = map.readings.filter(reading => {
    is_allowed(map, reading.bank, reading.address, reading.format.registers())
  })

  expect_best_plan(RegisterMap { ..map, readings: fetchable })
}

fn returned_names(requests: [Request]) -> List<Text> {
  requests.flat_map(request => {
    reply = request.decode(answer(request.frame(), (_, _) => 0)) catch _ { panic("it's sound") }
    :samples(samples) = reply else panic("this device refuses nothing")
    samples.map(sample => sample.name)
  })
}

// Walks a small device's addresses, and sorts nothing.
fn names_in_order(map: RegisterMap, wanted: [Text]) -> List<Text> {
  var names = List<Text>()
  for bank in [Bank.holding, :input] {
    for address in 0..14 {
      for reading in map.readings {
        if reading.bank == bank and reading.address == address and wanted.has(reading.name) {
          names.push(reading.name)
        }
      }
    }
  }

  names
}

test "each wanted reading comes back once and in order, however it's asked for" (
  patches: List<Patch>,
  picks: List<u8>,
) {
  map = small_device(4, patches, [])
  wanted = picks.filter_map(pick => map.readings.get(pick % 8)?.name)
  expect returned_names(plan(map, wanted)) == names_in_order(map, wanted)
}
