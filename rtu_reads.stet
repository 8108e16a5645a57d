// The frames that read registers, which use function 3 or 4.
//
//   request  unit, function, first address (2 bytes), register count (2), checksum (2)
//   answer   unit, function, byte count, the registers (2 each), checksum (2)

part of rtu

// A device has two banks of registers, each with its own addresses.
pub table Bank | function: u8 {
  holding      | 3
  input        | 4
}

// A read of consecutive registers.
pub data Query { unit: Unit, bank: Bank, start: Address, count: Count }
  where start + count <= address_count

pub type Answer = registers(List<u16>) | refused(u8)

pub fn Query.frame(self) -> [u8; 8] {
  claim result[0] == @unit and result[1] == if @bank is :holding { 3 } else { 4 }
  claim result[2] * 256 + result[3] == @start and result[4] * 256 + result[5] == @count
  claim is_intact(result)

  var frame = [u8(@unit), @bank.function, 0, 0, 0, 0, 0, 0]
  frame.store_be16(2, u16(@start))
  frame.store_be16(4, u16(@count))
  frame.store_le16(6, checksum(frame[..6]))
  frame
}

pub fn Query.reply_size(self) -> Size { 5 + 2 * @count }

pub fn Query.read_reply(self, reply: [u8]) -> Answer fails BadReply {
  claim succeeds == (is_answer(self, reply) or is_refusal(self, reply))
  claim if succeeds and result is :refused(code) { is_refusal(self, reply) and code == reply[2] }
  claim if succeeds and result is :registers(words) {
    is_answer(self, reply)
      and words.size == @count
      and every i in 0..@count { words[i] == reply[3 + 2 * i] * 256 + reply[4 + 2 * i] }
  }

  claim (fails :too_short) == (reply.size < 5)
  claim if reply.size >= 5 { (fails :bad_checksum) == not is_intact(reply) }
  claim if fails :wrong_unit { reply[0] != @unit }
  claim if fails :wrong_function { reply[0] == @unit and not has_function(self, reply) }
  claim if fails :wrong_size { reply[0] == @unit and has_function(self, reply) }
  claim never (fails :wrong_confirmation | :device_failure | :acknowledged | :gateway_timeout)

  if check_envelope(reply, @unit, @bank.function) is some(code) { return :refused(code) }
  if reply.size != @reply_size() or reply[2] != 2 * @count { fail :wrong_size }
  :registers(List.filled_by(@count, i => reply.load_be16(3 + 2 * i)))
}

pub spec fn is_answer(query: Query, reply: [u8]) -> Bool {
  reply.size == 5 + 2 * query.count
    and is_intact(reply)
    and reply[0] == query.unit
    and reply[1] == (if query.bank is :holding { 0x03 } else { 0x04 })
    and reply[2] == 2 * query.count
}

pub spec fn is_refusal(query: Query, reply: [u8]) -> Bool {
  reply.size == 5
    and is_intact(reply)
    and reply[0] == query.unit
    and reply[1] == (if query.bank is :holding { 0x83 } else { 0x84 })
}

// Whether the reply has the query's function, as data or as a refusal.
pub spec fn has_function(query: Query, reply: [u8]) -> Bool {
  reply.size >= 2 and reply[1] % 0x80 == (if query.bank is :holding { 0x03 } else { 0x04 })
}
