// The device's side of the wire, which shares no code with the library.

// Appends the checksum, worked out a bit at a time as the Modbus standard describes it.
pub fn with_checksum(body: [u8]) -> List<u8> {
  var sum = 0xffff
  for byte in body {
    sum ^= Int(byte)
    for _ in 0..8 {
      sum = if sum % 2 == 1 { (sum / 2) ^ 0xa001 } else { sum / 2 }
    }
  }

  body + [u8(sum % 256), u8(sum / 256)]
}

// Answers a request as a device would whose registers are given by function and address.
pub fn answer(request: [u8], register: fn(u8, Int) -> u16) -> List<u8> {
  start = Int(request[2]) * 256 + request[3]
  count = Int(request[4]) * 256 + request[5]
  var body: List<u8> = [request[0], request[1], u8(2 * count)]
  for address in start..start + count { body.put_be16(register(request[1], address)) }
  with_checksum(body)
}
