// Turns changes to named settings into Modbus RTU writes.

must not panic

part proofs/write_lemmas

import ./register_map { BadMap, Reading, RegisterMap, avoids, lists }
import ./request { Request, registers_of }
import ./rtu { Masks, Query, Write }
import ./setting { Accepted, Fault, accept, can_take, refuses }
import ./write_request { WriteRequest, agrees, is_run, is_set }

// A setting's name, and the number to give it, in the units that a poll returns. A flag takes 1
// for on and 0 for off.
pub data Change { name: Text, number: F64 }

pub type WriteError = bad_map(BadMap) | bad_change(BadChange)

pub data BadChange {
  name: Text,
  fault: Fault,
  // Whether the name is a flag's, for which `does_not_fit` and `missing_code` have other causes.
  is_flag: Bool,
}

WriteError is Shown {
  fn text(self) -> Text {
    match self {
      :bad_map(problem) => "bad register map: {problem}"
      :bad_change(bad) => "can't set {bad.name}: {describe(bad.fault, bad.is_flag)}"
    }
  }
}

table describe(fault: Fault, is_flag: Bool) -> Str {
  :unknown_name | _     => "the map has no such name"
  :not_writable | _     => "it isn't writable"
  :given_twice  | _     => "it's given twice"
  :too_wide     | _     => "it has more registers than the device takes in one write"
  :forbidden    | _     => "it's at a forbidden address"
  :out_of_range | _     => "the number is outside its range, or would be once it's rounded"
  :does_not_fit | false => "its registers can't hold the number"
  :does_not_fit | true  => "a flag takes only 1 or 0"
  :missing_code | false => "the number would be stored as a missing-value code"
  :missing_code | true  => "with its other bits, its register could be left holding a missing-value code"
}

// Returns a message for a log.
export fn write_error_text(problem: WriteError) -> Text { "{problem}" }

// Returns the requests that make these changes, in order of address. If any change can't be made,
// there are no requests at all. The device confirms or refuses each request by itself.
export fn plan_writes(map: RegisterMap, changes: [Change]) -> List<WriteRequest> fails WriteError {
  claim terminates
  claim succeeds
    == (map.is_sound() and repeats_no_change(changes) and every change in changes {
      any reading in map.readings {
        reading.name == change.name
          and can_take(reading, change.number)
          and can_write(map, reading)
          and not risks_code(map, changes, reading)
      }
    })

  // A failure blames something that's really at fault.
  claim (fails :bad_map(_)) == not map.is_sound()
  claim if fails :bad_map(problem) { map.has_mistake(problem) }
  claim if fails :bad_change(bad) { is_at_fault(map, changes, bad) }

  // No write exceeds the device's limit or touches a forbidden address.
  claim if succeeds {
    every request in result {
      request.write.unit == map.unit
        and request.write.count() <= map.max_write_registers
        and avoids(map, :holding, request.write.start, request.write.count())
    }
  }

  // The requests make the changes that were asked for, and no others.
  claim if succeeds {
    every change in changes {
      any request in result {
        any each in request.accepted { makes(each, change) }
      }
    }
  }

  claim if succeeds {
    every request in result {
      every each in request.accepted { was_asked_for(map, changes, each) }
    }
  }

  // No register is written twice, and a request ends only at a gap or where it's full.
  claim if succeeds {
    are_ascending(result) and are_full(result, map.max_write_registers)
  }

  // No named flag's register can be left holding one of that flag's missing-value codes.
  claim if succeeds {
    every request in result {
      every each in request.accepted { not may_be_absent(request, each) }
    }
  }

  map.check() catch problem { fail :bad_map(problem) }
  accepted = accept_all(map, changes).sorted_by(each => (each.start(), each.bit()))
  check_reach(map, accepted)
  requests = group(map, accepted)
  proof codes_are_judged_as_asked(map, changes, requests)
  check_codes(requests)
  requests
}

// If the caller gives any number that its setting's range rules out, nothing is written. The one
// exception is a number that a float stores as it would an end of its range.
pub proof fn no_number_is_out_of_range(map: RegisterMap, changes: [Change]) {
  claim if plan_writes(map, changes) succeeds {
    every change in changes {
      every reading in map.readings {
        if reading.name == change.name {
          change.number.is_finite()
            and reading.writable is some(range)
            and (range.lowest <= change.number <= range.highest
              or reading.format.is_same_float(change.number, range.lowest)
              or reading.format.is_same_float(change.number, range.highest))
        }
      }
    }
  }
}

// Every register that's written belongs to a setting that the caller named.
pub proof fn nothing_else_changes(map: RegisterMap, changes: [Change], at: Int, address: Int) {
  claim if plan_writes(map, changes) returns requests
      and requests.get(at) is some(request)
      and request.write.start <= address < request.write.start + request.write.count() {
    any reading in map.readings {
      reading.is_setting()
        and reading.address <= address < reading.address + reading.format.registers()
        and any change in changes { change.name == reading.name }
    }
  }

  if plan_writes(map, changes) returns requests
      and requests.get(at) is some(request)
      and request.write.start <= address < request.write.start + request.write.count() {
    run_has_no_gap(request.accepted, address, request.accepted.size)
  }
}

// Writing numbers touches a number or a text only if it has exactly the registers of a setting that
// the caller named.
pub proof fn no_other_value_changes(map: RegisterMap, changes: [Change], at: Int, address: Int) {
  claim if plan_writes(map, changes) returns requests
      and requests.get(at) is some(request)
      and request.write.payload is :words(words)
      and request.write.start <= address < request.write.start + words.size {
    every touched in map.readings {
      if touched.bank is :holding
          and not touched.is_flag()
          and touched.address <= address < touched.address + touched.format.registers() {
        any named in map.readings {
          named.address == touched.address
            and named.format.registers() == touched.format.registers()
            and any change in changes { change.name == named.name }
        }
      }
    }
  }

  if plan_writes(map, changes) returns requests
      and requests.get(at) is some(request)
      and request.write.start <= address < request.write.start + request.write.count() {
    run_has_no_gap(request.accepted, address, request.accepted.size)
    prove every each in request.accepted {
      every touched in map.readings {
        if not each.is_flag() and touched.bank is :holding and not touched.is_flag() {
          are_same_or_apart(each.setting, touched)
        }
      }
    } by {
      numbers_line_up(map, each.setting, touched)
    }
  }
}

// Whatever a register held, a bit of it changes only if it's a flag that the caller named, or part
// of a number that the caller named.
pub proof fn no_other_bit_changes(
  map: RegisterMap,
  changes: [Change],
  at: Int,
  address: Int,
  before: u16,
  bit: Int,
) {
  claim if plan_writes(map, changes) returns requests
      and requests.get(at) is some(request)
      and is_set(rtu.after_write(request.write, address, before), bit) != is_set(before, bit) {
    any reading in map.readings {
      reading.is_setting()
        and reading.address <= address < reading.address + reading.format.registers()
        and (if reading.format is :flag(flag) { flag.bit == bit })
        and any change in changes { change.name == reading.name }
    }
  }

  if plan_writes(map, changes) returns requests and requests.get(at) is some(request) {
    match request.write.payload {
      :words(words) => if request.write.start <= address < request.write.start + words.size {
        run_has_no_gap(request.accepted, address, request.accepted.size)
      }
      :masks(masks) => masks_pick_bits(masks, before, bit)
    }
  }
}

// Whatever its register held before, a flag that's been switched polls as the caller asked and was
// told, and never as absent.
pub proof fn flag_polls_as_told(
  map: RegisterMap,
  changes: [Change],
  at: Int,
  i: Int,
  before: u16,
  poll: Request,
  j: Size,
  reply: [u8],
) {
  require j < poll.readings.size,
    poll.readings[j].format is :flag(_),
    rtu.is_answer(poll.query, reply)

  spec flag = poll.readings[j]
  claim if plan_writes(map, changes) returns requests
      and requests.get(at) is some(request)
      and request.accepted.get(i) is some(each)
      and identical(each.setting, flag)
      and reply.be16(3 + 2 * (flag.address - poll.query.start))
        == rtu.after_write(request.write, flag.address, before) {
    poll.decode(reply) is :samples(samples)
      and samples[j].name == request.settings()[i].name
      and samples[j].value is :flag(is_on)
      and identical(request.settings()[i].value, if is_on { 1.0 } else { 0.0 })
      and every change in changes {
        if change.name == flag.name {
          change.number == if is_on { 1.0 } else { 0.0 }
        }
      }
  }

  if plan_writes(map, changes) returns requests
      and requests.get(at) is some(request)
      and request.accepted.get(i) is some(each)
      and identical(each.setting, flag)
      and reply.be16(3 + 2 * (flag.address - poll.query.start))
        == rtu.after_write(request.write, flag.address, before) {
    word = rtu.after_write(request.write, flag.address, before)
    prove registers_of(flag, poll.query, reply) == [word]
    switched_flag_reads_back(request, i, before)
  }
}

// If a poll's reply has the registers that a write sent, then a number that's in both is a
// measurement, and the very one that the caller was told.
pub proof fn polls_as_told(request: WriteRequest, i: Size, poll: Request, j: Size, reply: [u8]) {
  require i < request.accepted.size, j < poll.readings.size
  require identical(poll.readings[j], request.accepted[i].setting)
  require rtu.is_answer(poll.query, reply), reflects(reply, poll.query, request.write)
  claim poll.decode(reply) is :samples(samples)
    and samples[j].name == request.settings()[i].name
    and samples[j].value is :measurement(polled)
    and identical(polled, request.settings()[i].value)

  prove registers_of(poll.readings[j], poll.query, reply) == request.accepted[i].words
}

fn accept_all(map: RegisterMap, changes: [Change]) -> List<Accepted> fails WriteError {
  proved require map.is_sound()
  claim succeeds
    == (repeats_no_change(changes) and every change in changes {
      any reading in map.readings {
        reading.name == change.name and can_take(reading, change.number)
      }
    })

  claim if fails { fails :bad_change(bad) and is_at_fault(map, changes, bad) }
  claim if succeeds {
    result.size == changes.size and every i, each in result {
      makes(each, changes[i]) and lists(map.readings, each.setting)
    }
  }

  var positions = Map<Text, Size>()
  for at, reading in map.readings {
    invariant every name, position in positions {
      position < at and map.readings[position].name == name
    }

    positions[reading.name] = at
  }

  var accepted = List<Accepted>(), given = Set<Text>()
  for done, change in changes {
    invariant every name in given {
      any i in 0..done { changes[i].name == name }
    }

    at = positions.get(change.name)
      else fail :bad_change(BadChange { name: change.name, fault: :unknown_name, is_flag: false })

    reading = map.readings[at]
    if given.has(change.name) { fail blame(reading, :given_twice) }
    given.add(change.name)

    next = accept(reading, change.number) catch fault { fail blame(reading, fault) }
    accepted.push(next)
  }

  accepted
}

// Checks that each setting could be written by itself.
fn check_reach(map: RegisterMap, accepted: [Accepted]) fails WriteError {
  proved require every i in 1..accepted.size { accepted[i - 1].start() <= accepted[i].start() }
  claim succeeds == every each in accepted { can_write(map, each.setting) }
  claim if fails {
    fails :bad_change(bad) and any each in accepted {
      blames(bad, each.setting) and is_out_of_reach(map, each.setting, bad.fault)
    }
  }

  ranges = map.forbidden.filter(range => range.bank is :holding).sorted_by(range => range.first)

  var next_range = 0
  for at, each in accepted {
    invariant every i in 0..next_range {
      at == accepted.size or ranges[i].last < accepted[at].start()
    }

    if each.words.size > map.max_write_registers { fail blame(each.setting, :too_wide) }

    // As in `plan_bank`, only the first range that hasn't ended need be looked at.
    while next_range < ranges.size and ranges[next_range].last < each.start() { next_range += 1 }

    if ranges.get(next_range) is some(range) and range.first < each.end() {
      fail blame(each.setting, :forbidden)
    }
  }
}

// Each request starts at the lowest setting that's left, and takes those after it until there's a
// gap or one doesn't fit. Unlike a read, it can't pass over a register that wasn't asked for.
// The flags of one register have a request to themselves.
fn group(map: RegisterMap, accepted: [Accepted]) -> List<WriteRequest> {
  proved require map.is_sound() and (accepted.is_empty() or map.max_write_registers <= 123)
  proved require every each in accepted { can_write(map, each.setting) }
  proved require every j in 0..accepted.size {
    every i in 0..j { is_below(accepted[i], accepted[j]) }
  }

  claim every request in result {
    request.write.unit == map.unit
      and request.write.count() <= map.max_write_registers
      and avoids(map, :holding, request.write.start, request.write.count())
  }

  claim every each in accepted {
    any request in result { includes(request.accepted, each) }
  }

  claim every request in result {
    every each in request.accepted { includes(accepted, each) }
  }

  claim are_ascending(result) and are_full(result, map.max_write_registers)

  var requests = List<WriteRequest>(), done = 0
  while done < accepted.size {
    invariant every i in 0..done {
      any request in requests { includes(request.accepted, accepted[i]) }
    }

    invariant every request in requests {
      done == accepted.size or request.write.start + request.write.count() <= accepted[done].start()
    }

    invariant done == accepted.size
      or requests.is_empty()
      or not can_add(requests[requests.size - 1], accepted[done], map.max_write_registers)

    start = accepted[done].start()
    var end = accepted[done].end(), after = done + 1
    while accepted.get(after) is some(next)
        and next.is_flag() == accepted[done].is_flag()
        and next.start() == (if next.is_flag() { start } else { end })
        and next.end() - start <= map.max_write_registers {
      invariant done < after <= accepted.size and end == accepted[after - 1].end()
      invariant end - start <= map.max_write_registers and avoids(map, :holding, start, end - start)

      end = next.end()
      after += 1
    }

    requests.push(WriteRequest(map.unit, accepted[done..after]))
    done = after
  }

  requests
}

// Checks that no flag could poll as absent once it's switched. Its codes are values of the whole
// register, whose other bits could be anything.
fn check_codes(requests: [WriteRequest]) fails WriteError {
  claim succeeds == every request in requests {
    every each in request.accepted { not may_be_absent(request, each) }
  }

  claim if fails {
    fails :bad_change(bad) and bad.fault is :missing_code and any request in requests {
      any each in request.accepted { blames(bad, each.setting) and may_be_absent(request, each) }
    }
  }

  for request in requests {
    :masks(masks) = request.write.payload else continue
    prove every word: u16 { masks.can_leave(word) == agrees(request.accepted, word) }

    for each in request.accepted {
      if each.setting.format is :flag(flag)
          and flag.missing.any(code => masks.can_leave(u16.wrap(code))) {
        fail blame(each.setting, :missing_code)
      }
    }
  }
}

fn blame(reading: Reading, fault: Fault) -> WriteError {
  :bad_change(BadChange { name: reading.name, fault, is_flag: reading.is_flag() })
}

spec fn repeats_no_change(changes: [Change]) -> Bool {
  every j in 0..changes.size {
    every i in 0..j { changes[i].name != changes[j].name }
  }
}

spec fn can_write(map: RegisterMap, setting: Reading) -> Bool {
  setting.format.registers() <= map.max_write_registers
    and avoids(map, :holding, setting.address, setting.format.registers())
}

// Whether it's a flag, and one of its codes has every named bit of its register as it's asked for.
spec fn risks_code(map: RegisterMap, changes: [Change], setting: Reading) -> Bool {
  setting.format is :flag(flag)
    and any code in flag.missing { is_as_asked(map, changes, setting.address, u16.wrap(code)) }
}

spec fn is_as_asked(map: RegisterMap, changes: [Change], address: Int, word: u16) -> Bool {
  every change in changes {
    every reading in map.readings {
      if reading.name == change.name
          and reading.address == address
          and reading.format is :flag(flag) {
        is_set(word, flag.bit) == (change.number == 1.0)
      }
    }
  }
}

// The same as `risks_code`, for a flag that's already in a request.
spec fn may_be_absent(request: WriteRequest, each: Accepted) -> Bool {
  each.setting.format is :flag(flag)
    and any code in flag.missing { agrees(request.accepted, u16.wrap(code)) }
}

spec fn is_at_fault(map: RegisterMap, changes: [Change], bad: BadChange) -> Bool {
  any j, change in changes {
    change.name == bad.name and match bad.fault {
      :unknown_name => not bad.is_flag
        and every reading in map.readings { reading.name != bad.name }
      :given_twice => any i in 0..j { changes[i].name == bad.name }
        and any reading in map.readings { blames(bad, reading) }
      else => any reading in map.readings {
        blames(bad, reading)
          and (refuses(reading, change.number, bad.fault)
            or is_out_of_reach(map, reading, bad.fault)
            or (bad.fault is :missing_code and risks_code(map, changes, reading)))
      }
    }
  }
}

spec fn blames(bad: BadChange, reading: Reading) -> Bool {
  bad.name == reading.name and bad.is_flag == (reading.format is :flag(_))
}

spec fn is_out_of_reach(map: RegisterMap, setting: Reading, fault: Fault) -> Bool {
  match fault {
    :too_wide => setting.format.registers() > map.max_write_registers
    :forbidden => not avoids(map, :holding, setting.address, setting.format.registers())
    else => false
  }
}

spec fn makes(each: Accepted, change: Change) -> Bool {
  each.setting.name == change.name and identical(each.number, change.number)
}

spec fn was_asked_for(map: RegisterMap, changes: [Change], each: Accepted) -> Bool {
  lists(map.readings, each.setting) and any change in changes { makes(each, change) }
}

spec fn includes(accepted: [Accepted], each: Accepted) -> Bool {
  any other in accepted { identical(other, each) }
}

spec fn is_below(lower: Accepted, higher: Accepted) -> Bool {
  lower.end() <= higher.start()
    or (lower.is_flag()
      and higher.is_flag()
      and lower.start() == higher.start()
      and lower.bit() < higher.bit())
}

spec fn are_ascending(requests: [WriteRequest]) -> Bool {
  every j in 0..requests.size {
    every i in 0..j {
      requests[i].write.start + requests[i].write.count() <= requests[j].write.start
    }
  }
}

// Whether no request of numbers could have taken the first setting of the next.
spec fn are_full(requests: [WriteRequest], limit: Int) -> Bool {
  every i in 1..requests.size {
    requests[i].accepted.first() is some(next) and not can_add(requests[i - 1], next, limit)
  }
}

spec fn can_add(request: WriteRequest, next: Accepted, limit: Int) -> Bool {
  request.write.payload is :words(_)
    and not next.is_flag()
    and request.write.start + request.write.count() == next.start()
    and request.write.count() + next.words.size <= limit
}

// Whether a reply has the write's words, at each address that they share.
spec fn reflects(reply: [u8], query: Query, write: Write) -> Bool {
  write.payload is :words(words) and every i, word in words {
    at = write.start + i - query.start
    if 0 <= at < query.count { reply.be16(3 + 2 * at) == word }
  }
}
