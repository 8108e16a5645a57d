import ./formats { Characters, Flag, Integer }
import ./helpers { answer }
import ./request { Sample }

fn span(name: Str, address: Int, registers: Int, bank: Bank = :holding) -> Reading {
  Reading { name, bank, address, format: :text(Characters { registers }) }
}

fn gap(first: Int, last: Int, bank: Bank = :holding) -> AddressRange {
  AddressRange { bank, first, last }
}

fn device(max_registers: Int, readings: [Reading], forbidden: [AddressRange] = []) -> RegisterMap {
  RegisterMap { unit: 7, max_registers, forbidden, readings }
}

fn plan_all(map: RegisterMap) -> List<Request> {
  plan(map, map.readings.map(reading => reading.name))
}

// The function, first address and count, as the device would read them off the wire.
fn on_wire(request: Request) -> (Int, Int, Int) {
  frame = request.frame()
  (frame[1], Int(frame[2]) * 256 + frame[3], Int(frame[4]) * 256 + frame[5])
}

fn reads(map: RegisterMap) -> List<(Int, Int, Int)> { plan_all(map).map(each => on_wire(each)) }

test "a request reads through a gap, unless it's forbidden" {
  readings = [span("b", 9, 1), span("a", 2, 2)]
  expect reads(device(125, readings)) == [(3, 2, 8)]
  expect reads(device(125, readings, [gap(each(4, 8), 8)])) == [(3, 2, 2), (3, 9, 1)]
  expect reads(device(125, readings, [gap(10, 20), gap(0, 1), gap(4, 8, :input)])) == [(3, 2, 8)]
}

test "a value that would cross the limit goes whole into the next request" {
  readings = [span("a", 0, 1), span("b", 124, 2)]
  expect reads(device(125, readings)) == [(3, 0, 1), (3, 124, 2)]
  expect reads(device(125, [span("a", 1, 1), readings[1]])) == [(3, 1, 125)]
}

test "values that overlap are each fetched whole" {
  expect reads(device(2, [span("a", 0, 2), span("b", 1, 2)])) == [(3, 0, 2), (3, 1, 2)]
}

test "the banks never share a request, and the last address can be read" {
  readings = [span("a", 65_535, 1, :input), span("b", 65_534, 2)]
  expect reads(device(125, readings)) == [(3, 65_534, 2), (4, 65_535, 1)]
}

test "only what's wanted is fetched, once" {
  map = device(
    4,
    [span("a", 0, 1), span("b", 1, 1), span("wide", 2, 9), span("c", 20, 1)],
    [gap(20, 20)],
  )
  expect plan(map, []).is_empty()
  expect plan(map, ["b", "b"]).map(each => (on_wire(each), each.names())) == [((3, 1, 1), ["b"])]
}

test "a reading that can't be fetched fails the plan" {
  map = device(4, [span("a", 0, 1), span("wide", 1, 5), span("c", 20, 3)], [gap(21, 21)])
  expect plan(map, ["a", "A"]) fails :unknown_name("A")
  expect plan(map, ["a", "wide"]) fails :too_wide("wide")
  expect plan(map, ["a", "c"]) fails :forbidden("c")
  expect plan(device(0, []), []) fails :bad_map(:bad_limit)
  expect plan_error_text(:forbidden("c")) == "c is at a forbidden address"
}

test "a short forbidden range inside a long one doesn't hide it" {
  expect plan_all(device(9, [span("a", 50, 1)], [gap(2, 3), gap(0, 99)])) fails :forbidden("a")
}

test "a poll, from names to values" {
  eggs = Reading { ..span("eggs", 300, 2), format: :integer(Integer { encoding: :uint32 }) }
  fan = Reading { ..span("fan", 5, 1, :input), format: :flag(Flag { bit: 2 }) }
  replies = plan(device(125, [fan, eggs]), ["fan", "eggs"])
    .map(each => each.decode(answer(each.frame(), (_, address) => u16(address))))
  expect replies == [
    :samples([Sample { name: "eggs", value: :measurement(300.0 * 65_536.0 + 301.0) }]),
    :samples([Sample { name: "fan", value: :flag(true) }]),
  ]
}
