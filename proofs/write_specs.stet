// The terms in which `plan_writes` and its steps state their claims.

part of writes

spec fn repeats_no_change(changes: [Change]) -> Bool {
  every j in 0..changes.size {
    every i in 0..j { changes[i].name != changes[j].name }
  }
}

spec fn can_write(map: RegisterMap, setting: Reading) -> Bool {
  setting.format.registers() <= map.max_write_registers
    and avoids(map, :holding, setting.address, setting.format.registers())
}

// Whether it's a flag, and one of its codes has every named bit of its register as it's asked for.
spec fn risks_code(map: RegisterMap, changes: [Change], setting: Reading) -> Bool {
  setting.format is :flag(flag)
    and any code in flag.missing { is_as_asked(map, changes, setting.address, u16.wrap(code)) }
}

spec fn is_as_asked(map: RegisterMap, changes: [Change], address: Int, word: u16) -> Bool {
  every change in changes {
    every reading in map.readings {
      if reading.name == change.name
          and reading.address == address
          and reading.format is :flag(flag) {
        is_set(word, flag.bit) == (change.number == 1.0)
      }
    }
  }
}

// The same as `risks_code`, for a flag that's already in a request.
spec fn may_be_absent(request: WriteRequest, each: Accepted) -> Bool {
  each.setting.format is :flag(flag)
    and any code in flag.missing { agrees(request.accepted, u16.wrap(code)) }
}

spec fn is_at_fault(map: RegisterMap, changes: [Change], bad: BadChange) -> Bool {
  any j, change in changes {
    change.name == bad.name and match bad.fault {
      :unknown_name => not bad.is_flag
        and every reading in map.readings { reading.name != bad.name }
      :given_twice => any i in 0..j { changes[i].name == bad.name }
        and any reading in map.readings { blames(bad, reading) }
      else => any reading in map.readings {
        blames(bad, reading)
          and (refuses(reading, change.number, bad.fault)
            or is_out_of_reach(map, reading, bad.fault)
            or (bad.fault is :missing_code and risks_code(map, changes, reading)))
      }
    }
  }
}

spec fn blames(bad: BadChange, reading: Reading) -> Bool {
  bad.name == reading.name and bad.is_flag == (reading.format is :flag(_))
}

spec fn is_out_of_reach(map: RegisterMap, setting: Reading, fault: Fault) -> Bool {
  match fault {
    :too_wide => setting.format.registers() > map.max_write_registers
    :forbidden => not avoids(map, :holding, setting.address, setting.format.registers())
    else => false
  }
}

spec fn makes(each: Accepted, change: Change) -> Bool {
  each.setting.name == change.name and identical(each.number, change.number)
}

spec fn was_asked_for(map: RegisterMap, changes: [Change], each: Accepted) -> Bool {
  lists(map.readings, each.setting) and any change in changes { makes(each, change) }
}

spec fn includes(accepted: [Accepted], each: Accepted) -> Bool {
  any other in accepted { identical(other, each) }
}

spec fn are_ascending(requests: [WriteRequest]) -> Bool {
  every j in 0..requests.size {
    every i in 0..j {
      requests[i].write.start + requests[i].write.count() <= requests[j].write.start
    }
  }
}

// Whether no request of numbers could have taken the first setting of the next.
spec fn are_full(requests: [WriteRequest], limit: Int) -> Bool {
  every i in 1..requests.size {
    requests[i].accepted.first() is some(next) and not can_add(requests[i - 1], next, limit)
  }
}
