// One write together with the settings that it changes, so that its reply can be checked.

must not panic

import ./rtu { BadReply, Masks, Payload, Unit, Write, WriteReply }
import ./setting { Accepted }

// It keeps its own copy of what it needs from the map, and never changes, so it can be sent again.
pub type WriteRequest { pub readonly write: Write, pub readonly accepted: List<Accepted> }
  // It writes the whole of each setting, and nothing else.
  claim is_run(@accepted)
    and @write.start == @accepted[0].start()
    and @write.start + @write.count() == @accepted[@accepted.size - 1].end()
  claim match @write.payload {
    :words(words) => every each in @accepted {
      not each.is_flag() and carries(words, @write.start, each)
    }
    :masks(masks) => every each in @accepted { each.is_flag() } and switches(masks, @accepted)
  }

// Whether there's a setting, and they're either numbers that each start where the last one ends, or
// flags of one register from the lowest bit up.
pub spec fn is_run(accepted: [Accepted]) -> Bool {
  accepted.size > 0
    and if accepted[0].is_flag() {
      every j, each in accepted {
        each.is_flag()
          and each.start() == accepted[0].start()
          and every i in 0..j { accepted[i].bit() < each.bit() }
      }
    } else {
      every i in 1..accepted.size {
        not accepted[i].is_flag() and accepted[i].start() == accepted[i - 1].end()
      }
    }
}

// Whether the words, which begin at `start`, have all of the setting's registers.
spec fn carries(words: [u16], start: Int, each: Accepted) -> Bool {
  start <= each.start()
    and each.end() <= start + words.size
    and every i in 0..each.words.size { words[each.start() - start + i] == each.words[i] }
}

// Whether the AND mask has a 0 at just these flags' bits, and the OR mask a 1 at just those that
// are turned on.
spec fn switches(masks: Masks, flags: [Accepted]) -> Bool {
  every bit in 0..16 {
    is_set(masks.and_mask, bit) == every each in flags { each.bit() != bit }
      and is_set(masks.or_mask, bit)
        == any each in flags { each.bit() == bit and each.number == 1.0 }
  }
}

// Whether the word has each of these flags on or off as it was asked for.
pub spec fn agrees(flags: [Accepted], word: u16) -> Bool {
  every each in flags { is_set(word, each.bit()) == (each.number == 1.0) }
}

pub spec fn is_set(word: u16, bit: Int) -> Bool { 0 <= bit <= 15 and (word >> bit) & 1 == 1 }

// A setting's name, with the value that a poll will return once it's written. A flag's is 1 for on
// and 0 for off.
pub data NewValue { name: Text, value: F64 }

pub fn WriteRequest.new(unit: Unit, accepted: [Accepted]) -> WriteRequest {
  proved require is_run(accepted)
    and accepted[accepted.size - 1].end() - accepted[0].start() <= rtu.max_write_registers
  claim result.write.unit == unit and identical(result.accepted, accepted)

  payload: Payload = if accepted[0].is_flag() {
    :masks(masks_for(accepted))
  } else {
    :words(words_for(accepted))
  }

  WriteRequest { write: Write { unit, start: accepted[0].start(), payload }, accepted }
}

fn words_for(numbers: [Accepted]) -> List<u16> {
  proved require is_run(numbers) and not numbers[0].is_flag()
  spec start = numbers[0].start()
  claim start + result.size == numbers[numbers.size - 1].end()
  claim every each in numbers { carries(result, start, each) }

  var words = List<u16>()
  for at, each in numbers {
    invariant start + words.size == if at == 0 { start } else { numbers[at - 1].end() }
    invariant every done in numbers[..at] { carries(words, start, done) }

    words.extend(each.words)
  }

  words
}

fn masks_for(flags: [Accepted]) -> Masks {
  proved require every each in flags { each.is_flag() }
  claim switches(result, flags)

  var masks = Masks { and_mask: 0xffff, or_mask: 0 }
  for at, each in flags {
    invariant switches(masks, flags[..at])

    masks.and_mask &= ~(u16(1) << each.bit())
    masks.or_mask |= each.words[0]
  }

  masks
}

// Returns the bytes to send, with their checksum.
export fn WriteRequest.frame(self) -> List<u8> {
  claim rtu.is_write_frame(@write, result) and result.size <= 255

  @write.frame()
}

// Returns how many bytes the device sends back, unless it refuses.
export fn WriteRequest.reply_size(self) -> Size {
  claim result == if @write.payload is :masks(_) { 10 } else { 8 }

  @write.reply_size()
}

// Returns the settings that this request changes, in order of address and then of bit, each with
// the value that it will really hold.
export fn WriteRequest.settings(self) -> List<NewValue> {
  claim result.size == @accepted.size and every i, each in @accepted {
    result[i].name == each.setting.name and identical(result[i].value, each.value)
  }

  @accepted.map(each => NewValue { name: each.setting.name, value: each.value })
}

// Checks a complete reply against this request. Discard any late bytes on the line before you send
// a request. If your adapter echoes the request, drop that too, since the echo of a write to one
// register, or to its flags, is the same bytes as its confirmation.
export fn WriteRequest.check_reply(self, reply: [u8]) -> WriteReply fails BadReply {
  claim terminates
  claim succeeds == (rtu.is_confirmation(@write, reply) or rtu.is_write_refusal(@write, reply))
  claim if succeeds and result is :confirmed { rtu.is_confirmation(@write, reply) }
  claim if succeeds and result is :refused(code) {
    rtu.is_write_refusal(@write, reply) and code == reply[2]
  }

  // The caller trusts any result, so an exception that leaves the write in doubt never gives one.
  claim if reply.size >= 3 and reply[1] >= 0x80 and reply[2] is 4 | 5 | 11 { fails }

  claim if fails problem { problem == rtu.first_problem(@write, reply) }
  claim if succeeds {
    reply.size == if result is :refused(_) { rtu.refusal_size } else { @reply_size() }
  }

  @write.read_reply(reply)
}

// One damaged byte can't turn a refusal into a confirmation, or go unnoticed in either.
pub proof fn damage_is_caught(request: WriteRequest, reply: [u8], damaged: [u8], at: Int) {
  require rtu.differs_only_at(reply, damaged, at)
  claim if request.check_reply(reply) succeeds { request.check_reply(damaged) fails :bad_checksum }

  if rtu.is_intact(reply) { rtu.damage_shows(reply, damaged, at) }
}

pub proof fn leaves_what_agrees(masks: Masks, flags: [Accepted], word: u16) {
  require is_run(flags), flags[0].is_flag(), switches(masks, flags)
  claim masks.can_leave(word) == agrees(flags, word)
}
