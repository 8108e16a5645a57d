// Lemmas about plans to write.

part of writes

// Each address that the first `size` settings of a run span belongs to one of them.
proof fn run_has_no_gap(run: [Accepted], address: Int, size: Int) {
  require is_run(run), 1 <= size <= run.size, run[0].start() <= address < run[size - 1].end()
  decreases size
  claim any each in run { each.start() <= address < each.end() }

  if address < run[size - 1].start() { run_has_no_gap(run, address, size - 1) }
}

// All the named flags of a register are in one request, so its codes can be judged from that alone.
proof fn codes_are_judged_as_asked(map: RegisterMap, changes: [Change], requests: [WriteRequest]) {
  require map.is_sound(), are_ascending(requests)
  require every change in changes {
    any request in requests {
      any each in request.accepted { makes(each, change) }
    }
  }

  require every request in requests {
    every each in request.accepted { was_asked_for(map, changes, each) }
  }

  claim every request in requests {
    every each in request.accepted {
      may_be_absent(request, each) == risks_code(map, changes, each.setting)
    }
  }

  prove every request in requests {
    if request.accepted[0].is_flag() {
      every word: u16 {
        agrees(request.accepted, word) == is_as_asked(map, changes, request.write.start, word)
      }
    }
  }
}

proof fn masks_pick_bits(masks: Masks, before: u16, bit: Int) {
  claim is_set((before & masks.and_mask) | (masks.or_mask & ~masks.and_mask), bit)
    == is_set(if is_set(masks.and_mask, bit) { before } else { masks.or_mask }, bit)
}

proof fn switched_flag_reads_back(request: WriteRequest, i: Int, before: u16) {
  require 0 <= i < request.accepted.size, request.accepted[i].is_flag()

  spec each = request.accepted[i]
  spec word = rtu.after_write(request.write, each.start(), before)

  require not may_be_absent(request, each)

  claim not each.setting.format.says_absent([word])
  claim each.setting.format.says([word], :flag(each.number == 1.0))

  if request.write.payload is :masks(masks) {
    prove masks.can_leave(word)
    write_request.leaves_what_agrees(masks, request.accepted, word)
  }
}

spec fn are_same_or_apart(a: Reading, b: Reading) -> Bool {
  a.address + a.format.registers() <= b.address
    or b.address + b.format.registers() <= a.address
    or (a.address == b.address and a.format.registers() == b.format.registers())
}

proof fn numbers_line_up(map: RegisterMap, setting: Reading, other: Reading) {
  require map.is_sound(), lists(map.readings, setting), lists(map.readings, other)
  claim if setting.is_setting()
      and not setting.is_flag()
      and other.bank is :holding
      and not other.is_flag() {
    are_same_or_apart(setting, other)
  }
}
