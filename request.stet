// One request together with the readings that it fetches, so that its reply can be decoded.

must not panic

import ./formats { Value }
import ./register_map { Reading }
import ./replies { BadReply }
import ./rtu { Query }

// It keeps its own copy of what it needs from the map, and never changes, so it can be sent again
// at every poll.
pub type Request { pub readonly query: Query, pub readonly readings: List<Reading> }
  // No value is split between two requests.
  claim every reading in @readings { holds(@query, reading) }

pub spec fn holds(query: Query, reading: Reading) -> Bool {
  reading.is_sound()
    and reading.bank == query.bank
    and query.start <= reading.address
    and reading.address + reading.format.registers() <= query.start + query.count
}

pub data Sample { name: Text, value: Value }

pub type Reply =
  | samples(List<Sample>)  // One for each of the request's readings, in order of address.
  | refused(u8)            // The device's exception code.

pub fn Request.new(query: Query, readings: [Reading]) -> Request {
  proved require every reading in readings { holds(query, reading) }
  claim result.query == query and identical(result.readings, readings)

  Request { query, readings }
}

// Returns the bytes to send, with their checksum.
export fn Request.frame(self) -> [u8; 8] {
  claim result[0] == @query.unit and result[1] == if @query.bank is :holding { 3 } else { 4 }
  claim result[2] * 256 + result[3] == @query.start and result[4] * 256 + result[5] == @query.count
  claim rtu.is_intact(result)

  @query.frame()
}

// Returns how many bytes the device sends back, unless it refuses.
export fn Request.reply_size(self) -> Size {
  claim result == 5 + 2 * @query.count

  // A caller's buffer of 256 bytes is enough, and a refusal can be told from data by its size.
  claim rtu.refusal_size < result <= 256

  @query.reply_size()
}

// Returns the names of the readings that this request fetches, which are the ones that go without a
// value if it's refused or unanswered.
export fn Request.names(self) -> List<Text> {
  claim result.size == @readings.size
    and every i, reading in @readings { result[i] == reading.name }

  @readings.map(reading => reading.name)
}

// Checks a complete reply against this request, and decodes it. A reply doesn't say which addresses
// it's from, so discard any late bytes on the line before you send a request. If your adapter
// echoes the request, drop that too, since part of an echo can be a valid reply.
export fn Request.decode(self, reply: [u8]) -> Reply fails BadReply {
  claim terminates
  claim succeeds == (rtu.is_answer(@query, reply) or rtu.is_refusal(@query, reply))
  claim if succeeds and result is :refused(code) {
    rtu.is_refusal(@query, reply) and code == reply[2]
  }

  claim if succeeds and result is :samples(samples) {
    rtu.is_answer(@query, reply)
      and samples.size == @readings.size
      and every i, reading in @readings {
        samples[i].name == reading.name
          and (samples[i].value is :absent)
            == reading.format.says_absent(registers_of(reading, @query, reply))
      }
  }

  claim if succeeds and result is :samples(samples) {
    samples.size == @readings.size and every i, reading in @readings {
      samples[i].value is :absent
        or reading.format.says(registers_of(reading, @query, reply), samples[i].value)
    }
  }

  // Damage on the line is never blamed on the unit or the function that it happens to spell.
  claim (fails :too_short) == (reply.size < 5)
  claim if reply.size >= 5 { (fails :bad_checksum) == not rtu.is_intact(reply) }

  // An undamaged frame is blamed for the first of its unit, function and size that doesn't fit.
  claim if fails :wrong_unit { reply[0] != @query.unit }
  claim if fails :wrong_function {
    reply[0] == @query.unit and not rtu.has_function(@query, reply)
  }

  claim if fails :wrong_size { reply[0] == @query.unit and rtu.has_function(@query, reply) }
  claim never (fails :wrong_confirmation | :device_failure | :acknowledged | :gateway_timeout)

  // The caller waits for this many bytes. With any other number, it would cut short every good
  // reply, or wait for bytes that never come.
  claim if succeeds {
    reply.size == if result is :refused(_) { rtu.refusal_size } else { @reply_size() }
  }

  match @query.read_reply(reply) {
    :refused(code) => :refused(code)
    :registers(words) => :samples(@readings.map(reading => sample(reading, @query, words)))
  }
}

// One damaged byte can't change a value, or turn data into a refusal or a refusal into data.
pub proof fn damage_is_caught(request: Request, reply: [u8], damaged: [u8], at: Int) {
  require rtu.differs_only_at(reply, damaged, at)
  claim if request.decode(reply) succeeds { request.decode(damaged) fails :bad_checksum }

  if rtu.is_intact(reply) { rtu.damage_shows(reply, damaged, at) }
}

fn sample(reading: Reading, query: Query, words: [u16]) -> Sample {
  proved require holds(query, reading) and words.size == query.count

  own_words = words[reading.address - query.start..reading.end() - query.start]
  Sample { name: reading.name, value: reading.format.decode(own_words) }
}

// The reading's registers, straight from the bytes of the reply.
pub spec fn registers_of(reading: Reading, query: Query, reply: [u8]) -> [u16] {
  first_byte = 3 + 2 * (reading.address - query.start)
  range_list(0, reading.format.registers()).map(i => reply.be16(first_byte + 2 * i) else 0)
}
