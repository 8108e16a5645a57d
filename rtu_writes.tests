import ./helpers { confirmation, with_checksum, written }

// These two are widely published examples.
const write_one = Write { unit: 17, start: 1, payload: :words([3]) }
const write_two = Write { unit: 17, start: 1, payload: :words([0x000a, 0x0102]) }

test "published writes" {
  expect write_one.frame() == [0x11, 0x06, 0x00, 0x01, 0x00, 0x03, 0x9a, 0x9b]
  expect write_one.read_reply(write_one.frame()) == :confirmed

  expect write_two.frame()
    == [0x11, 0x10, 0x00, 0x01, 0x00, 0x02, 0x04, 0x00, 0x0a, 0x01, 0x02, 0xc6, 0xf0]
  expect write_two.read_reply([0x11, 0x10, 0x00, 0x01, 0x00, 0x02, 0x12, 0x98]) == :confirmed
}

test "every size of write is sent and confirmed, up to the last address" {
  for count in 1..=123 {
    start = 65_536 - count
    words = List.filled_by(count, i => u16(start + i - 300))
    write = Write { unit: 247, start, payload: :words(words) }
    expect written(write.frame()) == List.filled_by(count, i => (start + i, words[i]))
    expect write.read_reply(confirmation(write.frame())) == :confirmed
  }
}

test "a bad reply to a write fails for the first thing that's wrong with it" {
  expect write_two.read_reply(with_checksum([18, 6])) fails :too_short
  expect write_two.read_reply([18, 6, 0, 9, 0, 0]) fails :bad_checksum
  expect write_two.read_reply(with_checksum([18, 6, 0, 9])) fails :wrong_unit
  expect write_two.read_reply(with_checksum([17, 6, 0, 9])) fails :wrong_function
  expect write_two.read_reply(with_checksum([17, 0x86, 2])) fails :wrong_function
  expect write_one.read_reply(with_checksum([17, 16, 0, 1, 0, 3])) fails :wrong_function
  expect write_two.read_reply(with_checksum([17, 0x90, 0, 1, 0, 2])) fails :wrong_size
  expect write_two.read_reply(with_checksum([17, 16, 0, 9, 0])) fails :wrong_size
  expect write_two.read_reply(confirmation(write_two.frame()) + [0]) fails :wrong_size
}

test "a confirmation has to match in every byte of its address, and of its count or value" {
  write = each(write_one, write_two)
  var body = copy write.frame()[..6]
  body[each(2..6)] ^= 1
  expect write.read_reply(with_checksum(body)) fails :wrong_confirmation
}

test "the whole echo of a longer write is rejected" {
  expect write_two.read_reply(write_two.frame()) fails :wrong_size
}

// To reject these bytes would be to reject the device whenever it confirms this write.
test "the start of a longer write's echo can be the same bytes as its confirmation" {
  write = Write { unit: 17, start: 6148, payload: :words([0x3900, 0]) }
  expect write.frame()[..write.reply_size()] == confirmation(write.frame())
  expect write.read_reply(write.frame()[..write.reply_size()]) == :confirmed
}

// These are the address and masks of the standard's example.
const mask_write = Write {
  unit: 17,
  start: 4,
  payload: :masks(Masks { and_mask: 0xf2, or_mask: 0x25 }),
}

test "a mask write is confirmed by its own ten bytes" (unit: Unit, start: Address, masks: Masks) {
  expect mask_write.frame() == with_checksum([0x11, 0x16, 0x00, 0x04, 0x00, 0xf2, 0x00, 0x25])

  write = Write { unit, start, payload: :masks(masks) }
  expect write.frame().size == 10 and write.reply_size() == 10
  expect write.read_reply(write.frame()) == :confirmed
}

test "a mask write's confirmation has to match in every bit of its address and masks" {
  var body = copy mask_write.frame()[..8]
  body[each(2..8)] ^= u8(1 << each(0..8))
  expect mask_write.read_reply(with_checksum(body)) fails :wrong_confirmation
}

test "an exception to any write is a refusal with its code, unless the write may have been made" {
  (write, function) = each((write_one, u8(0x86)), (write_two, u8(0x90)), (mask_write, u8(0x96)))
  for code in 0..=255 {
    reply = with_checksum([17, function, u8(code)])
    match code {
      4 => expect write.read_reply(reply) fails :device_failure
      5 => expect write.read_reply(reply) fails :acknowledged
      11 => expect write.read_reply(reply) fails :gateway_timeout
      else => expect write.read_reply(reply) == :refused(u8(code))
    }

    expect write.read_reply(with_checksum([18, function, u8(code)])) fails :wrong_unit
    expect write.read_reply(with_checksum([17, function, u8(code), 0])) fails :wrong_size
  }
}

test "any other reply to a mask write is judged as for any write" (code: u8) {
  expect mask_write.read_reply(with_checksum([18, 6])) fails :too_short
  expect mask_write.read_reply(mask_write.frame()[..each(5..10)]) fails :bad_checksum
  expect mask_write.read_reply(with_checksum([18, 22, 0, 4, 0, 0xf2, 0, 0x25])) fails :wrong_unit
  expect mask_write.read_reply(with_checksum([17, 6, 0, 4, 0, 0xf2])) fails :wrong_function
  expect mask_write.read_reply(with_checksum([17, 0x86, code])) fails :wrong_function
  expect mask_write.read_reply(with_checksum([17, 22, 0, 4, 0, 0xf2])) fails :wrong_size
  expect mask_write.read_reply(with_checksum([17, 0x96, 0, 4, 0, 0xf2, 0, 0x25])) fails :wrong_size
  expect mask_write.read_reply(mask_write.frame() + [0]) fails :wrong_size
}
