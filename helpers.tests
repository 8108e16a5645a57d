// The device's side of the wire, which shares no code with the library.

import codec

// Turns a frame into text such as "11 86 02 c2 64", and back.
pub fn hex(frame: [u8]) -> Text { frame.map(byte => Int(byte).hex(2)).join(" ") }

pub fn bytes(frame: Str) -> List<u8> {
  codec.from_hex(frame.replace(" ", "")) else panic("it's hex")
}

// Appends the checksum, worked out a bit at a time as the Modbus standard describes it.
pub fn with_checksum(body: [u8]) -> List<u8> {
  var sum = 0xffff
  for byte in body {
    sum ^= Int(byte)
    for _ in 0..8 {
      sum = if sum % 2 == 1 { (sum / 2) ^ 0xa001 } else { sum / 2 }
    }
  }

  body + [u8(sum % 256), u8(sum / 256)]
}

// Answers a request as a device would whose registers are given by function and address.
pub fn answer(request: [u8], register: fn(u8, Int) -> u16) -> List<u8> {
  start = Int(request[2]) * 256 + request[3]
  count = Int(request[4]) * 256 + request[5]
  var body: List<u8> = [request[0], request[1], u8(2 * count)]
  for address in start..start + count { body.put_be16(register(request[1], address)) }
  with_checksum(body)
}

// Returns each address that a device would change for this request, with its new contents.
pub fn written(request: [u8]) -> List<(Int, u16)> {
  expect request == with_checksum(request[..request.size - 2])

  start = Int(request.load_be16(2))
  if request[1] == 6 {
    expect request.size == 8
    return [(start, request.load_be16(4))]
  }

  count = Int(request.load_be16(4))
  expect request[1] == 16
    and count > 1
    and request[6] == 2 * count
    and request.size == 9 + 2 * count
  List.filled_by(count, i => (start + i, request.load_be16(7 + 2 * i)))
}

// Returns what a register holds after a mask write, by the standard's formula.
pub fn masked(request: [u8], before: u16) -> u16 {
  expect request.size == 10 and request[1] == 22 and request == with_checksum(request[..8])

  (and_mask, or_mask) = (request.load_be16(4), request.load_be16(6))
  (before & and_mask) | (or_mask & ~and_mask)
}

pub fn confirmation(request: [u8]) -> List<u8> {
  with_checksum(request[..if request[1] == 22 { 8 } else { 6 }])
}
