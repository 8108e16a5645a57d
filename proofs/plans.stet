// Lemmas about plans.

part of henhouse

// A map's names all differ, so no reading comes before another of the same name.
proof fn order_rules_out_repeats(map: RegisterMap, requests: [Request]) {
  require map.is_sound(), are_in_order(map.readings, requests)
  require every request in requests {
    every reading in request.readings { lists(map.readings, reading) }
  }

  claim repeats_no_name(requests)
}

proof fn needs_a_query_each(map: RegisterMap, requests: [Request], rival: [Query]) {
  require none_can_share(map, requests), map.is_sound()
  require every query in rival { is_safe(map, query) }
  require every request in requests {
    any query in rival { holds(query, request.readings[0]) }
  }

  claim requests.size <= rival.size

  // No query holds the first readings of two requests, so each request maps to its own query.
  prove every j in 0..requests.size {
    every i in 0..j {
      every query in rival {
        not (holds(query, requests[i].readings[0]) and holds(query, requests[j].readings[0]))
      }
    }
  }

  pigeonhole_in_range(requests, request => first_holder(rival, request), 0, rival.size)
}

spec fn first_holder(rival: [Query], request: Request) -> Int {
  reading = request.readings.first() else return -1
  rival.find_where(query => holds(query, reading)) else -1
}

// Each address that the first `size` settings of a run span belongs to one of them.
proof fn run_has_no_gap(run: [Accepted], address: Int, size: Int) {
  require is_run(run), 1 <= size <= run.size, run[0].start() <= address < run[size - 1].end()
  decreases size
  claim any each in run { each.start() <= address < each.end() }

  if address < run[size - 1].start() { run_has_no_gap(run, address, size - 1) }
}

// All the named flags of a register are in one request, so its codes can be judged from that alone.
proof fn codes_are_judged_as_asked(map: RegisterMap, changes: [Change], requests: [WriteRequest]) {
  require map.is_sound(), are_ascending(requests)
  require every change in changes {
    any request in requests {
      any each in request.accepted { makes(each, change) }
    }
  }

  require every request in requests {
    every each in request.accepted { was_asked_for(map, changes, each) }
  }

  claim every request in requests {
    every each in request.accepted {
      may_be_absent(request, each) == risks_code(map, changes, each.setting)
    }
  }

  prove every request in requests {
    if request.accepted[0].is_flag() {
      every word: u16 {
        agrees(request.accepted, word) == is_as_asked(map, changes, request.write.start, word)
      }
    }
  }
}

proof fn masks_pick_bits(masks: Masks, before: u16, bit: Int) {
  claim is_set((before & masks.and_mask) | (masks.or_mask & ~masks.and_mask), bit)
    == is_set(if is_set(masks.and_mask, bit) { before } else { masks.or_mask }, bit)
}

proof fn switched_flag_reads_back(request: WriteRequest, i: Int, before: u16) {
  require 0 <= i < request.accepted.size, request.accepted[i].is_flag()

  spec each = request.accepted[i]
  spec word = rtu.after_write(request.write, each.start(), before)

  require not may_be_absent(request, each)

  claim not each.setting.format.says_absent([word])
  claim each.setting.format.says([word], :flag(each.number == 1.0))

  if request.write.payload is :masks(masks) {
    prove masks.can_leave(word)
    write_request.leaves_what_agrees(masks, request.accepted, word)
  }
}

spec fn are_same_or_apart(a: Reading, b: Reading) -> Bool {
  a.address + a.format.registers() <= b.address
    or b.address + b.format.registers() <= a.address
    or (a.address == b.address and a.format.registers() == b.format.registers())
}

proof fn numbers_line_up(map: RegisterMap, setting: Reading, other: Reading) {
  require map.is_sound(), lists(map.readings, setting), lists(map.readings, other)
  claim if setting.is_setting()
      and not setting.is_flag()
      and other.bank is :holding
      and not other.is_flag() {
    are_same_or_apart(setting, other)
  }
}
