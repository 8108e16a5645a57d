// What follows from the claims of `plan_writes`: which numbers it takes, what its writes can
// change, and what a poll returns afterward.

part of writes

// If the caller gives any number that its setting's range rules out, nothing is written. The one
// exception is a number that a float stores as it would an end of its range.
pub proof fn no_number_is_out_of_range(map: RegisterMap, changes: [Change]) {
  claim if plan_writes(map, changes) succeeds {
    every change in changes {
      every reading in map.readings {
        if reading.name == change.name {
          change.number.is_finite()
            and reading.writable is some(range)
            and (range.lowest <= change.number <= range.highest
              or reading.format.is_same_float(change.number, range.lowest)
              or reading.format.is_same_float(change.number, range.highest))
        }
      }
    }
  }
}

// Every register that's written belongs to a setting that the caller named. This says nothing of
// what else is in those registers, which the next two theorems cover.
pub proof fn only_named_registers_are_written(
  map: RegisterMap,
  changes: [Change],
  at: Int,
  address: Int,
) {
  claim if plan_writes(map, changes) returns requests
      and requests.get(at) is some(request)
      and request.write.start <= address < request.write.start + request.write.count() {
    any reading in map.readings {
      reading.is_setting()
        and reading.address <= address < reading.address + reading.format.registers()
        and any change in changes { change.name == reading.name }
    }
  }

  if plan_writes(map, changes) returns requests
      and requests.get(at) is some(request)
      and request.write.payload is :words(words)
      and request.write.start <= address < request.write.start + words.size {
    numbers_have_no_gap(request.accepted, address, request.accepted.size)
  }
}

// Writing numbers touches a number or a text only if it has exactly the registers of a setting that
// the caller named.
pub proof fn number_overwrites_only_exact_matches(
  map: RegisterMap,
  changes: [Change],
  at: Int,
  address: Int,
) {
  claim if plan_writes(map, changes) returns requests
      and requests.get(at) is some(request)
      and request.write.payload is :words(words)
      and request.write.start <= address < request.write.start + words.size {
    every touched in map.readings {
      if touched.bank is :holding
          and not touched.is_flag()
          and touched.address <= address < touched.address + touched.format.registers() {
        any named in map.readings {
          named.address == touched.address
            and named.format.registers() == touched.format.registers()
            and any change in changes { change.name == named.name }
        }
      }
    }
  }

  if plan_writes(map, changes) returns requests
      and requests.get(at) is some(request)
      and request.write.payload is :words(words)
      and request.write.start <= address < request.write.start + words.size {
    numbers_have_no_gap(request.accepted, address, request.accepted.size)
    prove every each in request.accepted {
      every touched in map.readings {
        if touched.bank is :holding and not touched.is_flag() {
          are_same_or_apart(each.setting, touched)
        }
      }
    } by {
      numbers_line_up(map, each.setting, touched)
    }
  }
}

// Whatever a register held, a bit of it changes only if it's a flag that the caller named, or part
// of a number that the caller named.
pub proof fn only_named_bits_change(
  map: RegisterMap,
  changes: [Change],
  at: Int,
  address: Int,
  before: u16,
  bit: Int,
) {
  claim if plan_writes(map, changes) returns requests
      and requests.get(at) is some(request)
      and is_set(rtu.after_write(request.write, address, before), bit) != is_set(before, bit) {
    any reading in map.readings {
      reading.is_setting()
        and reading.address <= address < reading.address + reading.format.registers()
        and (if reading.format is :flag(flag) { flag.bit == bit })
        and any change in changes { change.name == reading.name }
    }
  }

  if plan_writes(map, changes) returns requests and requests.get(at) is some(request) {
    match request.write.payload {
      :words(words) => if request.write.start <= address < request.write.start + words.size {
        numbers_have_no_gap(request.accepted, address, request.accepted.size)
      }
      :masks(masks) => {
        masks_pick_bits(masks, before, bit)

        // Only a bit that's 0 in the AND mask can change, and that's one of the request's flags.
        prove if 0 <= bit <= 15 and not is_set(masks.and_mask, bit) {
          any each in request.accepted {
            each.start() == request.write.start
              and each.setting.format is :flag(flag)
              and flag.bit == bit
          }
        }
      }
    }
  }
}

// If a poll's reply has the registers that a write sent, then a number that's in both is a
// measurement, and the very one that the caller was told.
pub proof fn number_polls_as_told(
  request: WriteRequest,
  i: Size,
  poll: Request,
  j: Size,
  reply: [u8],
) {
  require i < request.accepted.size, j < poll.readings.size
  require identical(poll.readings[j], request.accepted[i].setting)
  require rtu.is_answer(poll.query, reply), reflects(reply, poll.query, request.write)
  claim poll.decode(reply) is :samples(samples)
    and samples[j].name == request.settings()[i].name
    and samples[j].value is :measurement(polled)
    and identical(polled, request.settings()[i].value)

  prove request.accepted[i].effect is :words(words)
    and registers_of(poll.readings[j], poll.query, reply) == words
}

// Whether a reply has the write's words, at each address that they share.
spec fn reflects(reply: [u8], query: Query, write: Write) -> Bool {
  write.payload is :words(words) and every i, word in words {
    at = write.start + i - query.start
    if 0 <= at < query.count { reply.be16(3 + 2 * at) == word }
  }
}

// Whatever its register held before, a flag that's been switched polls as the caller asked and was
// told, and never as absent.
pub proof fn flag_polls_as_told(
  map: RegisterMap,
  changes: [Change],
  at: Int,
  i: Int,
  before: u16,
  poll: Request,
  j: Size,
  reply: [u8],
) {
  require j < poll.readings.size,
    poll.readings[j].format is :flag(_),
    rtu.is_answer(poll.query, reply)

  spec flag = poll.readings[j]
  claim if plan_writes(map, changes) returns requests
      and requests.get(at) is some(request)
      and request.accepted.get(i) is some(each)
      and identical(each.setting, flag)
      and reply.be16(3 + 2 * (flag.address - poll.query.start))
        == rtu.after_write(request.write, flag.address, before) {
    poll.decode(reply) is :samples(samples)
      and samples[j].name == request.settings()[i].name
      and samples[j].value is :flag(is_on)
      and identical(request.settings()[i].value, if is_on { 1.0 } else { 0.0 })
      and every change in changes {
        if change.name == flag.name {
          change.number == if is_on { 1.0 } else { 0.0 }
        }
      }
  }

  if plan_writes(map, changes) returns requests
      and requests.get(at) is some(request)
      and request.accepted.get(i) is some(each)
      and identical(each.setting, flag)
      and reply.be16(3 + 2 * (flag.address - poll.query.start))
        == rtu.after_write(request.write, flag.address, before) {
    word = rtu.after_write(request.write, flag.address, before)
    prove registers_of(flag, poll.query, reply) == [word]
    switched_flag_reads_back(request, i, before)
  }
}
