// One write together with the settings that it changes, so that its reply can be checked.

must not panic

import ./rtu { BadReply, Unit, Write, WriteReply }
import ./setting { Accepted }

// It keeps its own copy of what it needs from the map, and never changes, so it can be sent again.
pub type WriteRequest { pub readonly write: Write, pub readonly accepted: List<Accepted> }

// A setting's name, with the value that a poll will return once it's written.
pub data NewValue { name: Text, value: F64 }

pub fn WriteRequest.new(unit: Unit, accepted: [Accepted]) -> WriteRequest {
  var words = List<u16>()
  for each in accepted { words.extend(each.words) }
  WriteRequest { write: Write { unit, start: accepted[0].setting.address, words }, accepted }
}

// Returns the bytes to send, with their checksum.
export fn WriteRequest.frame(self) -> List<u8> { @write.frame() }

// Returns how many bytes the device sends back, unless it refuses.
export fn WriteRequest.reply_size(self) -> Size { rtu.confirmation_size }

// Returns the settings that this request changes, in order of address, each with the value that it
// will really hold.
export fn WriteRequest.settings(self) -> List<NewValue> {
  @accepted.map(each => NewValue { name: each.setting.name, value: each.value })
}

// Checks a complete reply against this request. Discard any late bytes on the line before you send
// a request. If your adapter echoes the request, drop that too, since the echo of a write to one
// register is the same bytes as its confirmation.
export fn WriteRequest.check_reply(self, reply: [u8]) -> WriteReply fails BadReply {
  @write.read_reply(reply)
}
