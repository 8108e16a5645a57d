// One write together with the settings that it changes, so that its reply can be checked.

must not panic

import ./rtu { BadReply, Unit, Write, WriteReply }
import ./setting { Accepted }

// It keeps its own copy of what it needs from the map, and never changes, so it can be sent again.
pub type WriteRequest { pub readonly write: Write, pub readonly accepted: List<Accepted> }
  // It writes the whole of each setting, and nothing else.
  claim is_run(@accepted)
    and @write.start == @accepted[0].start()
    and @write.start + @write.count() == @accepted[@accepted.size - 1].end()
  claim every each in @accepted { carries(@write, each) }

// Whether there's a setting, and each later one starts where the last one ends.
pub spec fn is_run(accepted: [Accepted]) -> Bool {
  accepted.size > 0 and every i in 1..accepted.size { accepted[i].start() == accepted[i - 1].end() }
}

pub spec fn carries(write: Write, each: Accepted) -> Bool {
  write.start <= each.start()
    and each.end() <= write.start + write.count()
    and write.payload is :words(words)
    and every i in 0..each.words.size { words[each.start() - write.start + i] == each.words[i] }
}

// A setting's name, with the value that a poll will return once it's written.
pub data NewValue { name: Text, value: F64 }

pub fn WriteRequest.new(unit: Unit, accepted: [Accepted]) -> WriteRequest {
  proved require is_run(accepted)
    and accepted[accepted.size - 1].end() - accepted[0].start() <= rtu.max_write_registers
  claim result.write.unit == unit and identical(result.accepted, accepted)

  start = accepted[0].start()
  var words = List<u16>()
  for at, each in accepted {
    invariant start + words.size == if at == 0 { start } else { accepted[at - 1].end() }
    invariant every done in accepted[..at] {
      start <= done.start()
        and done.end() <= start + words.size
        and every i in 0..done.words.size { words[done.start() - start + i] == done.words[i] }
    }

    words.extend(each.words)
  }

  WriteRequest { write: Write { unit, start, payload: :words(words) }, accepted }
}

// Returns the bytes to send, with their checksum.
export fn WriteRequest.frame(self) -> List<u8> {
  claim rtu.is_write_frame(@write, result) and result.size <= 255

  @write.frame()
}

// Returns how many bytes the device sends back, unless it refuses.
export fn WriteRequest.reply_size(self) -> Size {
  claim result == if @write.payload is :masks(_) { 10 } else { 8 }

  @write.reply_size()
}

// Returns the settings that this request changes, in order of address, each with the value that it
// will really hold.
export fn WriteRequest.settings(self) -> List<NewValue> {
  claim result.size == @accepted.size and every i, each in @accepted {
    result[i].name == each.setting.name and identical(result[i].value, each.value)
  }

  @accepted.map(each => NewValue { name: each.setting.name, value: each.value })
}

// Checks a complete reply against this request. Discard any late bytes on the line before you send
// a request. If your adapter echoes the request, drop that too, since the echo of a write to one
// register is the same bytes as its confirmation.
export fn WriteRequest.check_reply(self, reply: [u8]) -> WriteReply fails BadReply {
  claim terminates
  claim succeeds == (rtu.is_confirmation(@write, reply) or rtu.is_write_refusal(@write, reply))
  claim if succeeds and result is :confirmed { rtu.is_confirmation(@write, reply) }
  claim if succeeds and result is :refused(code) {
    rtu.is_write_refusal(@write, reply) and code == reply[2]
  }

  claim if fails problem { problem == rtu.first_problem(@write, reply) }
  claim if succeeds {
    reply.size == if result is :refused(_) { rtu.refusal_size } else { @reply_size() }
  }

  @write.read_reply(reply)
}

// One damaged byte can't turn a refusal into a confirmation, or go unnoticed in either.
pub proof fn damage_is_caught(request: WriteRequest, reply: [u8], damaged: [u8], at: Int) {
  require rtu.differs_only_at(reply, damaged, at)
  claim if request.check_reply(reply) succeeds { request.check_reply(damaged) fails :bad_checksum }

  if rtu.is_intact(reply) { rtu.damage_shows(reply, damaged, at) }
}
