// One write together with the settings that it changes, so that its reply can be checked.

must not panic

import ./replies { BadReply }
import ./rtu { Masks, Unit, Write, WriteReply }
import ./setting { Accepted }

// It keeps its own copy of what it needs from the map, and never changes, so it can be sent again.
pub type WriteRequest { pub readonly write: Write, pub readonly accepted: List<Accepted> }
  // It writes the whole of each setting, and nothing else.
  claim @accepted.size > 0
    and @write.start == @accepted[0].start()
    and @write.start + @write.count() == @accepted[@accepted.size - 1].end()
  claim match @write.payload {
    :words(words) => are_adjacent_numbers(@accepted)
      and every each in @accepted { carries(words, @write.start, each) }
    :masks(masks) => are_flags_of_one_register(@accepted) and switches(masks, @accepted)
  }

// A setting's name, with the value that a poll will return once it's written. A flag's is 1 for on
// and 0 for off.
pub data NewValue { name: Text, value: F64 }

// Returns a request for the first of these settings, which is a number, and for those after it
// until there's a gap or a flag, or one doesn't fit. Unlike a read, it can't pass over a register.
pub fn WriteRequest.for_first_numbers(unit: Unit, pending: [Accepted], limit: Int) -> WriteRequest {
  proved require pending.size > 0 and pending[0].effect is :words(_)
  proved require pending[0].setting.format.registers() <= limit <= rtu.max_write_registers
  claim result.write.unit == unit and result.write.count() <= limit
  claim begins(pending, result.accepted)
  claim result.write.payload is :words(_)
  claim if pending.get(result.accepted.size) is some(next) { not can_add(result, next, limit) }

  start = pending[0].start()
  var words = List<u16>(), taken = 0
  while pending.get(taken) is some(next)
      and next.effect is :words(more)
      and next.start() == start + words.size
      and words.size + more.size <= limit {
    invariant start + words.size == if taken == 0 { start } else { pending[taken - 1].end() }

    // So each number that's been taken is in the words, at its own address.
    invariant every each in pending[..taken] { carries(words, start, each) }

    words.extend(more)
    taken += 1
  }

  WriteRequest { write: Write { unit, start, payload: :words(words) }, accepted: pending[..taken] }
}

// Returns a request for the first of these settings, which is a flag, and for the other flags of
// its register, which come right after it.
pub fn WriteRequest.for_first_flags(unit: Unit, pending: [Accepted]) -> WriteRequest {
  proved require pending.size > 0 and pending[0].effect is :switch(_) and are_in_order(pending)
  claim result.write.unit == unit and result.write.payload is :masks(_)
  claim begins(pending, result.accepted)
  claim if pending.get(result.accepted.size) is some(next) { result.write.start < next.start() }

  start = pending[0].start()
  var masks = Masks { and_mask: 0xffff, or_mask: 0 }, taken = 0
  while pending.get(taken) is some(next)
      and next.effect is :switch(switch)
      and next.start() == start {
    invariant are_flags_of_one_register(pending[..taken]) and switches(masks, pending[..taken])

    mask = u16(1) << switch.bit
    masks.and_mask &= ~mask
    if switch.is_on { masks.or_mask |= mask }
    taken += 1
  }

  WriteRequest { write: Write { unit, start, payload: :masks(masks) }, accepted: pending[..taken] }
}

// Returns the bytes to send, with their checksum.
export fn WriteRequest.frame(self) -> List<u8> {
  claim rtu.is_write_frame(@write, result) and result.size <= 255

  @write.frame()
}

// Returns how many bytes the device sends back, unless it refuses.
export fn WriteRequest.reply_size(self) -> Size {
  claim result == if @write.payload is :masks(_) { 10 } else { 8 }

  @write.reply_size()
}

// Returns the settings that this request changes, in order of address and then of bit, each with
// the value that it will really hold.
export fn WriteRequest.settings(self) -> List<NewValue> {
  claim result.size == @accepted.size and every i, each in @accepted {
    result[i].name == each.setting.name and identical(result[i].value, each.value)
  }

  @accepted.map(each => NewValue { name: each.setting.name, value: each.value })
}

// Checks a complete reply against this request. Discard any late bytes on the line before you send
// a request. If your adapter echoes the request, drop that too, since the echo of a write to one
// register, or to its flags, is the same bytes as its confirmation.
export fn WriteRequest.check_reply(self, reply: [u8]) -> WriteReply fails BadReply {
  claim terminates
  claim succeeds == (rtu.is_confirmation(@write, reply) or rtu.is_write_refusal(@write, reply))
  claim if succeeds and result is :confirmed { rtu.is_confirmation(@write, reply) }
  claim if succeeds and result is :refused(code) {
    rtu.is_write_refusal(@write, reply) and code == reply[2]
  }

  // The caller trusts any result, so an exception that leaves the write in doubt never gives one.
  claim if reply.size >= 3 and reply[1] >= 0x80 and reply[2] is 4 | 5 | 11 { fails }

  claim if fails problem { problem == rtu.first_problem(@write, reply) }
  claim if succeeds {
    reply.size == if result is :refused(_) { rtu.refusal_size } else { @reply_size() }
  }

  @write.read_reply(reply)
}

// One damaged byte can't turn a refusal into a confirmation, or go unnoticed in either.
pub proof fn damage_is_caught(request: WriteRequest, reply: [u8], damaged: [u8], at: Int) {
  require rtu.differs_only_at(reply, damaged, at)
  claim if request.check_reply(reply) succeeds { request.check_reply(damaged) fails :bad_checksum }

  if rtu.is_intact(reply) { rtu.damage_shows(reply, damaged, at) }
}

pub proof fn leaves_what_agrees(masks: Masks, flags: [Accepted], word: u16) {
  require are_flags_of_one_register(flags), switches(masks, flags)
  claim masks.can_leave(word) == agrees(flags, word)
}

spec fn begins(pending: [Accepted], taken: [Accepted]) -> Bool {
  taken.size <= pending.size and identical(taken, pending[..taken.size])
}

// Whether they're in order of address and then of bit, and no two overlap.
pub spec fn are_in_order(accepted: [Accepted]) -> Bool {
  every j in 0..accepted.size {
    every i in 0..j {
      accepted[i].end() <= accepted[j].start() or is_lower_bit(accepted[i], accepted[j])
    }
  }
}

// Whether they're all numbers, and each starts where the last one ends.
pub spec fn are_adjacent_numbers(accepted: [Accepted]) -> Bool {
  every each in accepted { each.effect is :words(_) }
    and every i in 1..accepted.size { accepted[i].start() == accepted[i - 1].end() }
}

// Whether the words, which begin at `start`, have all of the number's registers.
spec fn carries(words: [u16], start: Int, each: Accepted) -> Bool {
  each.effect is :words(own)
    and start <= each.start()
    and each.end() <= start + words.size
    and every i in 0..own.size { words[each.start() - start + i] == own[i] }
}

// Whether it's a request of numbers that could take this one too.
pub spec fn can_add(request: WriteRequest, next: Accepted, limit: Int) -> Bool {
  request.write.payload is :words(_)
    and next.effect is :words(words)
    and request.write.start + request.write.count() == next.start()
    and request.write.count() + words.size <= limit
}

// Whether they're all flags of one register, from the lowest bit up.
spec fn are_flags_of_one_register(accepted: [Accepted]) -> Bool {
  every j, each in accepted {
    each.effect is :switch(_) and every i in 0..j { is_lower_bit(accepted[i], each) }
  }
}

spec fn is_lower_bit(lower: Accepted, higher: Accepted) -> Bool {
  lower.effect is :switch(low)
    and higher.effect is :switch(high)
    and lower.start() == higher.start()
    and low.bit < high.bit
}

// Whether the AND mask has a 0 at just these flags' bits, and the OR mask a 1 at just those that
// are turned on.
spec fn switches(masks: Masks, flags: [Accepted]) -> Bool {
  every bit in 0..16 {
    is_set(masks.and_mask, bit) == every each in flags { not is_flag_at(each, bit) }
      and is_set(masks.or_mask, bit)
        == any each in flags { is_flag_at(each, bit) and each.number == 1.0 }
  }
}

spec fn is_flag_at(each: Accepted, bit: Int) -> Bool {
  each.effect is :switch(switch) and switch.bit == bit
}

// Whether the word has each of these flags on or off as it was asked for.
pub spec fn agrees(flags: [Accepted], word: u16) -> Bool {
  every each in flags {
    each.effect is :switch(switch) and is_set(word, switch.bit) == (each.number == 1.0)
  }
}

pub spec fn is_set(word: u16, bit: Int) -> Bool { 0 <= bit <= 15 and (word >> bit) & 1 == 1 }
