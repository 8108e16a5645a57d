// Turns named readings into Modbus RTU requests, and decodes the replies. The caller keeps the
// serial port and the schedule. It calls `plan` once, and then at each poll sends each request's
// `frame`, and passes what comes back to its `decode`.

must not panic

import ./register_map { AddressRange, BadMap, Reading, RegisterMap }
import ./request { Request }
import ./rtu { Bank, Query }

// Each case but the first has the name of a wanted reading.
pub type PlanError =
  | bad_map(BadMap)
  | unknown_name(Text)
  | too_wide(Text)   // It has more registers than the device sends at once.
  | forbidden(Text)  // One of its own registers is forbidden.

PlanError is Shown {
  fn text(self) -> Text {
    match self {
      :bad_map(problem) => "bad register map: {problem}"
      :unknown_name(name) => "the map has no reading named {name}"
      :too_wide(name) => "{name} has more registers than the device sends at once"
      :forbidden(name) => "{name} is at a forbidden address"
    }
  }
}

// Returns a message for a log.
export fn plan_error_text(problem: PlanError) -> Text { "{problem}" }

// Returns the fewest requests that fetch the wanted readings: those for holding registers and then
// those for input registers, each in order of address.
export fn plan(map: RegisterMap, wanted: [Text]) -> List<Request> fails PlanError {
  map.check() catch problem { fail :bad_map(problem) }
  readings = select(map.readings, wanted)
  plan_bank(map, :holding, readings) + plan_bank(map, :input, readings)
}

fn select(readings: [Reading], wanted: [Text]) -> List<Reading> fails PlanError {
  var known = Set<Text>(), chosen = Set<Text>()
  for reading in readings { known.add(reading.name) }
  for name in wanted {
    if not known.has(name) { fail :unknown_name(name) }
    chosen.add(name)
  }

  readings.filter(reading => chosen.has(reading.name))
}

// Each request starts at the lowest reading that's left, and takes those after it until one doesn't
// fit. Any later one that would have fit lies inside that one, so it costs no request of its own.
fn plan_bank(map: RegisterMap, bank: Bank, wanted: [Reading]) -> List<Request> fails PlanError {
  readings = wanted.filter(reading => reading.bank == bank).sorted_by(reading => reading.address)
  ranges = map.forbidden.filter(range => range.bank == bank).sorted_by(range => range.first)

  var requests = List<Request>(), done = 0, next_range = 0
  while done < readings.size {
    first = readings[done]
    start = first.address
    if first.format.registers() > map.max_registers { fail :too_wide(first.name) }

    while next_range < ranges.size and ranges[next_range].last < start { next_range += 1 }
    var limit = start + map.max_registers
    if ranges.get(next_range) is some(range) { limit = min(limit, range.first) }
    if first.end() > limit { fail :forbidden(first.name) }

    var end = first.end(), after = done + 1
    while after < readings.size and readings[after].end() <= limit {
      end = max(end, readings[after].end())
      after += 1
    }

    query = Query { unit: map.unit, bank, start, count: end - start }
    requests.push(Request(query, readings[done..after]))
    done = after
  }

  requests
}
