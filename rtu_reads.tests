import ./helpers { answer, with_checksum }

// This exchange is a widely published example.
const example = Query { unit: 17, bank: :holding, start: 0x6b, count: 3 }
const example_reply: List<u8> = [0x11, 0x03, 0x06, 0xae, 0x41, 0x56, 0x52, 0x43, 0x40, 0x49, 0xad]

test "published reads" {
  expect example.frame() == [0x11, 0x03, 0x00, 0x6b, 0x00, 0x03, 0x76, 0x87]
  expect example.read_reply(example_reply) == :registers([0xae41, 0x5652, 0x4340])

  input = Query { unit: 17, bank: :input, start: 8, count: 1 }
  expect input.frame() == [0x11, 0x04, 0x00, 0x08, 0x00, 0x01, 0xb2, 0x98]
  expect input.read_reply([0x11, 0x04, 0x02, 0x00, 0x0a, 0xf8, 0xf4]) == :registers([10])
}

test "every size of reply is read, up to the last address" {
  bank = each(Bank.all)
  for count in 1..=125 {
    query = Query { unit: 247, bank, start: 65_536 - count, count }
    reply = answer(query.frame(), (_, address) => u16(address))
    expect reply.size == query.reply_size()
    expect query.read_reply(reply) == :registers(List.filled_by(count, i => u16(query.start + i)))
  }
}

test "a refusal gives its code" (code: u8) {
  expect example.read_reply(with_checksum([17, 0x83, code])) == :refused(code)
}

test "a sound frame that answers something else is rejected" {
  expect example.read_reply(with_checksum([18, 3, 6, 0, 0, 0, 0, 0, 0])) fails :wrong_unit
  expect example.read_reply(with_checksum([18, 0x83, 2])) fails :wrong_unit
  expect example.read_reply(with_checksum([17, 4, 6, 0, 0, 0, 0, 0, 0])) fails :wrong_function
  expect example.read_reply(with_checksum([17, 0x84, 2])) fails :wrong_function
  expect example.read_reply(with_checksum([17, 3, 4, 0, 0, 0, 0])) fails :wrong_size
  expect example.read_reply(with_checksum([17, 3, 6, 0, 0, 0, 0])) fails :wrong_size
  expect example.read_reply(with_checksum([17, 3, 4, 0, 0, 0, 0, 0, 0])) fails :wrong_size
  expect example.read_reply(with_checksum([17, 0x83, 2, 0])) fails :wrong_size
}

test "an adapter's echo of the request is rejected" (query: Query) {
  expect query.read_reply(query.frame()) fails :wrong_size
}

// To reject these bytes would be to reject the device whenever the register holds 40960.
test "an echo that's cut to the reply's size can be the same bytes as a true reply" {
  query = Query { unit: 17, bank: :holding, start: 672, count: 1 }
  true_reply = answer(query.frame(), (_, _) => 40_960)
  expect query.frame()[..query.reply_size()] == true_reply
  expect query.read_reply(true_reply) == :registers([40_960])
  expect query.read_reply(query.frame() + true_reply) fails :bad_checksum
}

// A zero byte after a sound frame leaves its checksum sound, so only the size gives it away.
test "a stray zero after a reply is rejected" {
  expect example.read_reply(example_reply + [0]) fails :wrong_size
}

test "more bytes than any frame has are judged like any other reply" {
  long = with_checksum([u8(17), 3, 6] + List.filled(each(252, 5000), u8(1)))
  expect example.read_reply(long) fails :wrong_size
  expect example.read_reply(long + [1]) fails :bad_checksum
}

test "a reply that's cut short anywhere is rejected" {
  for size in 0..5 {
    expect example.read_reply(example_reply[..size]) fails :too_short
  }

  for size in 5..11 {
    expect example.read_reply(example_reply[..size]) fails :bad_checksum
  }
}

test "a change to any one byte is caught" {
  for at in 0..example_reply.size {
    for mask in 1..=255 {
      var damaged = copy example_reply
      damaged[at] ^= u8(mask)
      expect example.read_reply(damaged) fails :bad_checksum
    }
  }
}
