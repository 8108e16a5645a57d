// Turns changes to named settings into Modbus RTU writes. `plan_writes` is followed by its four
// steps, in the order that it takes them.

must not panic

part proofs/write_specs, proofs/write_theorems, proofs/write_lemmas

import ./forbidden { ForbiddenWalk }
import ./register_map { Reading, RegisterMap, avoids, lists }
import ./request { Request, registers_of }
import ./rtu { Masks, Query, Write }
import ./setting { Accepted, Fault, accept, can_take, refuses }
import ./write_error { BadChange, WriteError, blame }
import ./write_request { WriteRequest, agrees, are_adjacent_numbers, are_in_order, can_add, is_set }

// A setting's name, and the number to give it, in the units that a poll returns. A flag takes 1
// for on and 0 for off.
pub data Change { name: Text, number: F64 }

// Returns the requests that make these changes, in order of address. If any change can't be made,
// there are no requests at all. The device confirms or refuses each request by itself.
export fn plan_writes(map: RegisterMap, changes: [Change]) -> List<WriteRequest> fails WriteError {
  claim terminates
  claim succeeds
    == (map.is_sound() and repeats_no_change(changes) and every change in changes {
      any reading in map.readings {
        reading.name == change.name
          and can_take(reading, change.number)
          and can_write(map, reading)
          and not risks_code(map, changes, reading)
      }
    })

  // A failure blames something that's really at fault.
  claim (fails :bad_map(_)) == not map.is_sound()
  claim if fails :bad_map(problem) { map.has_mistake(problem) }
  claim if fails :bad_change(bad) { is_at_fault(map, changes, bad) }

  // No write exceeds the device's limit or touches a forbidden address.
  claim if succeeds {
    every request in result {
      request.write.unit == map.unit
        and request.write.count() <= map.max_write_registers
        and avoids(map, :holding, request.write.start, request.write.count())
    }
  }

  // The requests make the changes that were asked for, and no others.
  claim if succeeds {
    every change in changes {
      any request in result {
        any each in request.accepted { makes(each, change) }
      }
    }
  }

  claim if succeeds {
    every request in result {
      every each in request.accepted { was_asked_for(map, changes, each) }
    }
  }

  // No register is written twice, and a request ends only at a gap or where it's full.
  claim if succeeds {
    are_ascending(result) and are_full(result, map.max_write_registers)
  }

  // No named flag's register can be left holding one of that flag's missing-value codes.
  claim if succeeds {
    every request in result {
      every each in request.accepted { not may_be_absent(request, each) }
    }
  }

  map.check() catch problem { fail :bad_map(problem) }
  accepted = accept_all(map, changes).sorted_by(each => first_bit(each))
  check_reach(map, accepted)
  requests = group(map, accepted)
  proof codes_are_judged_as_asked(map, changes, requests)
  check_flag_codes(requests)
  requests
}

fn accept_all(map: RegisterMap, changes: [Change]) -> List<Accepted> fails WriteError {
  proved require map.is_sound()
  claim succeeds
    == (repeats_no_change(changes) and every change in changes {
      any reading in map.readings {
        reading.name == change.name and can_take(reading, change.number)
      }
    })

  claim if fails { fails :bad_change(bad) and is_at_fault(map, changes, bad) }
  claim if succeeds {
    result.size == changes.size and every i, each in result {
      makes(each, changes[i]) and lists(map.readings, each.setting)
    }
  }

  var positions = Map<Text, Size>()
  for at, reading in map.readings {
    invariant every name, position in positions {
      position < at and map.readings[position].name == name
    }

    positions[reading.name] = at
  }

  var accepted = List<Accepted>(), given = Set<Text>()
  for done, change in changes {
    invariant every name in given {
      any i in 0..done { changes[i].name == name }
    }

    at = positions.get(change.name)
      else fail :bad_change(BadChange { name: change.name, fault: :unknown_name, is_flag: false })

    reading = map.readings[at]
    if given.has(change.name) { fail blame(reading, :given_twice) }
    given.add(change.name)

    next = accept(reading, change.number) catch fault { fail blame(reading, fault) }
    accepted.push(next)
  }

  accepted
}

// Where the setting begins, in bits from the start of the bank. Settings are written in this order.
fn first_bit(each: Accepted) -> Int {
  match each.effect {
    :words(_) => 16 * each.start()
    :switch(switch) => 16 * each.start() + switch.bit
  }
}

// Checks that each setting could be written by itself.
fn check_reach(map: RegisterMap, accepted: [Accepted]) fails WriteError {
  proved require every i in 1..accepted.size { accepted[i - 1].start() <= accepted[i].start() }
  claim succeeds == every each in accepted { can_write(map, each.setting) }
  claim if fails {
    fails :bad_change(bad) and any each in accepted {
      blames(bad, each.setting) and is_out_of_reach(map, each.setting, bad.fault)
    }
  }

  var forbidden = ForbiddenWalk(map, :holding)
  for at, each in accepted {
    invariant at == accepted.size or forbidden.address <= accepted[at].start()

    if each.setting.format.registers() > map.max_write_registers {
      fail blame(each.setting, :too_wide)
    }

    if each.end() > forbidden.next_from(each.start()) { fail blame(each.setting, :forbidden) }
  }
}

// Each request starts at the lowest setting that's left, and takes as many after it as it can.
fn group(map: RegisterMap, accepted: [Accepted]) -> List<WriteRequest> {
  proved require map.is_sound() and (accepted.is_empty() or map.max_write_registers <= 123)
  proved require every each in accepted { can_write(map, each.setting) }
  proved require are_in_order(accepted)
  claim every request in result {
    request.write.unit == map.unit
      and request.write.count() <= map.max_write_registers
      and avoids(map, :holding, request.write.start, request.write.count())
  }

  claim every each in accepted {
    any request in result { includes(request.accepted, each) }
  }

  claim every request in result {
    every each in request.accepted { includes(accepted, each) }
  }

  claim are_ascending(result) and are_full(result, map.max_write_registers)

  var requests = List<WriteRequest>(), done = 0
  while done < accepted.size {
    invariant every i in 0..done {
      any request in requests { includes(request.accepted, accepted[i]) }
    }

    invariant every request in requests {
      done == accepted.size or request.write.start + request.write.count() <= accepted[done].start()
    }

    invariant done == accepted.size
      or requests.is_empty()
      or not can_add(requests[requests.size - 1], accepted[done], map.max_write_registers)

    pending = accepted[done..]
    request = match pending[0].effect {
      :words(_) => WriteRequest.for_first_numbers(map.unit, pending, map.max_write_registers)
      :switch(_) => WriteRequest.for_first_flags(map.unit, pending)
    }

    proof request_avoids_what_its_settings_do(map, request)
    done += request.accepted.size
    requests.push(request)
  }

  requests
}

// Checks that no flag could poll as absent once it's switched. Its codes are values of the whole
// register, whose other bits could be anything.
fn check_flag_codes(requests: [WriteRequest]) fails WriteError {
  claim succeeds == every request in requests {
    every each in request.accepted { not may_be_absent(request, each) }
  }

  claim if fails {
    fails :bad_change(bad) and bad.fault is :missing_code and any request in requests {
      any each in request.accepted { blames(bad, each.setting) and may_be_absent(request, each) }
    }
  }

  for request in requests {
    :masks(masks) = request.write.payload else continue
    prove every word: u16 { masks.can_leave(word) == agrees(request.accepted, word) }

    for each in request.accepted {
      if each.setting.format is :flag(flag)
          and flag.missing.any(code => masks.can_leave(u16.wrap(code))) {
        fail blame(each.setting, :missing_code)
      }
    }
  }
}
