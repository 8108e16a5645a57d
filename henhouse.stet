// Turns named readings into Modbus RTU requests, and decodes the replies. The caller keeps the
// serial port and the schedule. It calls `plan` once, and then at each poll sends each request's
// `frame`, and passes what comes back to its `decode`. To change settings, it calls
// `plan_writes`, which is in writes.stet.

must not panic

part proofs/poll_lemmas

import ./forbidden { ForbiddenWalk }
import ./register_map { BadMap, Reading, RegisterMap, avoids, lists }
import ./request { Request, holds }
import ./rtu { Bank, Query }
import ./writes  // This puts its exports in the library.

// Each case but the first has the name of a wanted reading.
pub type PlanError =
  | bad_map(BadMap)
  | unknown_name(Text)
  | too_wide(Text)   // It has more registers than the device sends at once.
  | forbidden(Text)  // One of its own registers is forbidden.

PlanError is Shown {
  fn text(self) -> Text {
    match self {
      :bad_map(problem) => "bad register map: {problem}"
      :unknown_name(name) => "the map has no reading named {name}"
      :too_wide(name) => "{name} has more registers than the device sends at once"
      :forbidden(name) => "{name} is at a forbidden address"
    }
  }
}

// Returns a message for a log.
export fn plan_error_text(problem: PlanError) -> Text { "{problem}" }

// Returns the fewest requests that fetch the wanted readings: those for holding registers and then
// those for input registers, each in order of address.
export fn plan(map: RegisterMap, wanted: [Text]) -> List<Request> fails PlanError {
  claim terminates
  claim succeeds
    == (map.is_sound() and all_known(map.readings, wanted) and every reading in map.readings {
      if wanted.has(reading.name) { can_fetch(map, reading) }
    })

  // A failure blames something that's really at fault.
  claim (fails :bad_map(_)) == not map.is_sound()
  claim if fails :bad_map(problem) { map.has_mistake(problem) }
  claim if fails :unknown_name(name) { is_unknown(map.readings, wanted, name) }
  claim if fails :too_wide(name) { wanted.has(name) and is_too_wide(map, map.readings, name) }
  claim if fails :forbidden(name) { wanted.has(name) and is_forbidden(map, map.readings, name) }

  // No request exceeds the device's limit or touches a forbidden address.
  claim if succeeds {
    every request in result { is_safe(map, request.query) }
  }

  // The requests have the wanted readings as the map describes them, and no others.
  claim if succeeds {
    every reading in map.readings {
      if wanted.has(reading.name) { fetches(result, reading) }
    }
  }

  claim if succeeds {
    every request in result {
      every reading in request.readings {
        wanted.has(reading.name) and lists(map.readings, reading)
      }
    }
  }

  // No plan is shorter, since each request's first reading needs a request of its own.
  claim if succeeds { none_can_share(map, result) }

  // The readings come back in order, and each request spans just its own, so the requests are in
  // order too.
  claim if succeeds { are_in_order(map.readings, result) }
  claim if succeeds {
    every request in result { is_tight(request) }
  }

  // A caller that adds up its samples never counts one twice.
  claim if succeeds { repeats_no_name(result) } by { order_rules_out_repeats(map, result) }

  map.check() catch problem { fail :bad_map(problem) }
  readings = select(map.readings, wanted)
  plan_bank(map, :holding, readings) + plan_bank(map, :input, readings)
}

// The claims of `plan` say that no two requests' first readings can share a request. This says what
// that's for, without relying on how sharing is worked out: no safe queries do the job in fewer.
pub proof fn no_plan_is_shorter(map: RegisterMap, wanted: [Text], rival: [Query]) {
  require every query in rival { is_safe(map, query) }
  require every reading in map.readings {
    if wanted.has(reading.name) {
      any query in rival { holds(query, reading) }
    }
  }

  claim if plan(map, wanted) returns requests { requests.size <= rival.size }

  if plan(map, wanted) returns requests { needs_a_query_each(map, requests, rival) }
}

fn select(readings: [Reading], wanted: [Text]) -> List<Reading> fails PlanError {
  claim succeeds == all_known(readings, wanted)
  claim if fails {
    fails :unknown_name(name) and is_unknown(readings, wanted, name)
  }

  claim if succeeds {
    every reading in readings {
      if wanted.has(reading.name) { lists(result, reading) }
    }
  }

  claim if succeeds {
    every reading in result { wanted.has(reading.name) and lists(readings, reading) }
  }

  claim if succeeds {
    every j in 0..result.size {
      every i in 0..j { appears_before(readings, result[i], result[j]) }
    }
  }

  var known = Set<Text>(), chosen = Set<Text>()
  for reading in readings { known.add(reading.name) }
  for name in wanted {
    invariant every each in chosen { wanted.has(each) }

    if not known.has(name) { fail :unknown_name(name) }
    chosen.add(name)
  }

  readings.filter(reading => chosen.has(reading.name))
}

// Each request starts at the lowest reading that's left, and takes those after it until one doesn't
// fit. Any later one that would have fit lies inside that one, so it costs no request of its own.
fn plan_bank(map: RegisterMap, bank: Bank, wanted: [Reading]) -> List<Request> fails PlanError {
  proved require map.is_sound() and every reading in wanted { reading.is_sound() }
  claim succeeds == every reading in wanted {
    if reading.bank == bank { can_fetch(map, reading) }
  }

  claim succeeds or fails :too_wide(_) | :forbidden(_)
  claim if fails :too_wide(name) { is_too_wide(map, wanted, name) }
  claim if fails :forbidden(name) { is_forbidden(map, wanted, name) }

  claim if succeeds {
    every request in result { is_safe(map, request.query) }
  }

  claim if succeeds {
    every reading in wanted {
      if reading.bank == bank { fetches(result, reading) }
    }
  }

  claim if succeeds {
    every request in result {
      every reading in request.readings { lists(wanted, reading) }
    }
  }

  claim if succeeds {
    none_can_share(map, result) and every request in result { request.query.bank == bank }
  }

  claim if succeeds { are_in_order(wanted, result) }
  claim if succeeds {
    every request in result { is_tight(request) }
  }

  readings = wanted.filter(reading => reading.bank == bank).sorted_by(reading => reading.address)
  prove is_ordered(wanted, readings)

  var requests = List<Request>(), forbidden = ForbiddenWalk(map, bank), done = 0
  while done < readings.size {
    invariant forbidden.is_of(map, bank)
    invariant done == readings.size or forbidden.address <= readings[done].address
    invariant every i in 0..done { can_fetch(map, readings[i]) }
    invariant every i in 0..done { fetches(requests, readings[i]) }

    invariant every request in requests {
      done == readings.size or are_apart(map, request.readings[0], readings[done])
    }

    invariant every request in requests {
      every reading in request.readings {
        every k in done..readings.size { comes_before(wanted, reading, readings[k]) }
      }
    }

    first = readings[done]
    start = first.address
    if first.format.registers() > map.max_registers { fail :too_wide(first.name) }

    limit = min(start + map.max_registers, forbidden.next_from(start))
    if first.end() > limit { fail :forbidden(first.name) }

    var end = first.end(), after = done + 1
    while after < readings.size and readings[after].end() <= limit {
      invariant done < after <= readings.size and start < end <= min(limit, 65_536)
      invariant any i in done..after { readings[i].end() == end }

      end = max(end, readings[after].end())
      after += 1
    }

    query = Query { unit: map.unit, bank, start, count: end - start }
    requests.push(Request(query, readings[done..after]))
    done = after
  }

  requests
}

spec fn is_safe(map: RegisterMap, query: Query) -> Bool {
  query.unit == map.unit
    and query.count <= map.max_registers
    and avoids(map, query.bank, query.start, query.count)
}

spec fn can_fetch(map: RegisterMap, reading: Reading) -> Bool {
  reading.format.registers() <= map.max_registers
    and avoids(map, reading.bank, reading.address, reading.format.registers())
}

spec fn all_known(readings: [Reading], names: [Text]) -> Bool {
  every name in names {
    any reading in readings { reading.name == name }
  }
}

spec fn is_unknown(readings: [Reading], wanted: [Text], name: Text) -> Bool {
  wanted.has(name) and every reading in readings { reading.name != name }
}

spec fn is_too_wide(map: RegisterMap, readings: [Reading], name: Text) -> Bool {
  any reading in readings {
    reading.name == name and reading.format.registers() > map.max_registers
  }
}

spec fn is_forbidden(map: RegisterMap, readings: [Reading], name: Text) -> Bool {
  any reading in readings {
    reading.name == name
      and not avoids(map, reading.bank, reading.address, reading.format.registers())
  }
}

spec fn fetches(requests: [Request], reading: Reading) -> Bool {
  any request in requests { lists(request.readings, reading) }
}

spec fn none_can_share(map: RegisterMap, requests: [Request]) -> Bool {
  every request in requests { request.readings.size > 0 } and every j in 0..requests.size {
    every i in 0..j {
      are_apart(map, requests[i].readings[0], requests[j].readings[0])
    }
  }
}

// Whether no safe request reaches from the start of one reading to the end of a later one.
spec fn are_apart(map: RegisterMap, earlier: Reading, later: Reading) -> Bool {
  count = later.address + later.format.registers() - earlier.address
  earlier.bank != later.bank
    or count > map.max_registers
    or not avoids(map, earlier.bank, earlier.address, count)
}

// Holding registers are first, then lower addresses, and then the order is that of `listed`.
spec fn comes_before(listed: [Reading], earlier: Reading, later: Reading) -> Bool {
  if earlier.bank != later.bank { return earlier.bank is :holding }
  if earlier.address != later.address { return earlier.address < later.address }
  appears_before(listed, earlier, later)
}

spec fn is_ordered(listed: [Reading], readings: [Reading]) -> Bool {
  every j in 0..readings.size {
    every i in 0..j { comes_before(listed, readings[i], readings[j]) }
  }
}

spec fn are_in_order(listed: [Reading], requests: [Request]) -> Bool {
  every request in requests { is_ordered(listed, request.readings) }
    and every j in 0..requests.size {
      every i in 0..j {
        every earlier in requests[i].readings {
          every later in requests[j].readings { comes_before(listed, earlier, later) }
        }
      }
    }
}

// Whether the request starts with its first reading, and ends with a register of one of them.
spec fn is_tight(request: Request) -> Bool {
  request.readings.size > 0
    and request.readings[0].address == request.query.start
    and any reading in request.readings {
      reading.address + reading.format.registers() == request.query.start + request.query.count
    }
}

spec fn repeats_no_name(requests: [Request]) -> Bool {
  every i, request in requests {
    every j, other in requests {
      every a, reading in request.readings {
        every b, another in other.readings {
          if reading.name == another.name { i == j and a == b }
        }
      }
    }
  }
}
