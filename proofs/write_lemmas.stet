// Lemmas about plans to write.

part of writes

// Each address that the first `size` of these numbers span belongs to one of them.
proof fn numbers_have_no_gap(numbers: [Accepted], address: Int, size: Int) {
  require are_adjacent_numbers(numbers), 1 <= size <= numbers.size
  require numbers[0].start() <= address < numbers[size - 1].end()
  decreases size
  claim any each in numbers { each.start() <= address < each.end() }

  if address < numbers[size - 1].start() { numbers_have_no_gap(numbers, address, size - 1) }
}

proof fn request_avoids_what_its_settings_do(map: RegisterMap, request: WriteRequest) {
  require map.is_sound(), every each in request.accepted { can_write(map, each.setting) }
  claim avoids(map, :holding, request.write.start, request.write.count())

  spec start = request.write.start
  spec end = start + request.write.count()
  prove every range in map.forbidden {
    range.bank is :input or range.last < start or range.first >= end
  } by {
    if request.write.payload is :words(_) and range.last >= start and range.first < end {
      numbers_have_no_gap(request.accepted, max(start, range.first), request.accepted.size)
    }
  }
}

// All the named flags of a register are in one request, so its codes can be judged from that alone.
proof fn codes_are_judged_as_asked(map: RegisterMap, changes: [Change], requests: [WriteRequest]) {
  require map.is_sound(), are_ascending(requests)
  require every change in changes {
    any request in requests {
      any each in request.accepted { makes(each, change) }
    }
  }

  require every request in requests {
    every each in request.accepted { was_asked_for(map, changes, each) }
  }

  claim every request in requests {
    every each in request.accepted {
      may_be_absent(request, each) == risks_code(map, changes, each.setting)
    }
  }

  prove every request in requests {
    if request.write.payload is :masks(_) {
      every word: u16 {
        agrees(request.accepted, word) == is_as_asked(map, changes, request.write.start, word)
      }
    }
  }
}

proof fn masks_pick_bits(masks: Masks, before: u16, bit: Int) {
  claim is_set((before & masks.and_mask) | (masks.or_mask & ~masks.and_mask), bit)
    == is_set(if is_set(masks.and_mask, bit) { before } else { masks.or_mask }, bit)
}

proof fn switched_flag_reads_back(request: WriteRequest, i: Int, before: u16) {
  require 0 <= i < request.accepted.size, request.accepted[i].setting.is_flag()

  spec each = request.accepted[i]
  spec word = rtu.after_write(request.write, each.start(), before)

  require not may_be_absent(request, each)

  claim not each.setting.format.says_absent([word])
  claim each.setting.format.says([word], :flag(each.number == 1.0))

  if request.write.payload is :masks(masks) {
    prove masks.can_leave(word)
    write_request.leaves_what_agrees(masks, request.accepted, word)
  }
}

spec fn are_same_or_apart(a: Reading, b: Reading) -> Bool {
  a.address + a.format.registers() <= b.address
    or b.address + b.format.registers() <= a.address
    or (a.address == b.address and a.format.registers() == b.format.registers())
}

proof fn numbers_line_up(map: RegisterMap, setting: Reading, other: Reading) {
  require map.is_sound(), lists(map.readings, setting), lists(map.readings, other)
  claim if setting.is_setting()
      and not setting.is_flag()
      and other.bank is :holding
      and not other.is_flag() {
    are_same_or_apart(setting, other)
  }
}
