// These are from section 7 of the Modbus Application Protocol Specification, V1.1b3.
const standard_names: List<(u8, Text)> = [
  (0x01, "ILLEGAL FUNCTION"),
  (0x02, "ILLEGAL DATA ADDRESS"),
  (0x03, "ILLEGAL DATA VALUE"),
  (0x04, "SERVER DEVICE FAILURE"),
  (0x05, "ACKNOWLEDGE"),
  (0x06, "SERVER DEVICE BUSY"),
  (0x08, "MEMORY PARITY ERROR"),
  (0x0a, "GATEWAY PATH UNAVAILABLE"),
  (0x0b, "GATEWAY TARGET DEVICE FAILED TO RESPOND"),
]

test "every refusal is logged by the standard's name for it, or else by its number" {
  names = Map.of_pairs(standard_names)
  for number in 0..=255 {
    code = u8(number)
    expect refusal_text(code) == (names.get(code) else "EXCEPTION CODE {number}").lower_ascii()
  }
}

test bad_reply_text {
  :too_short          => "the reply is too short to be a Modbus frame"
  :bad_checksum       => "the reply's checksum is wrong"
  :wrong_unit         => "the reply is from another unit"
  :wrong_function     => "the reply is for another function"
  :wrong_size         => "the reply's size doesn't fit the request"
  :wrong_confirmation => "the reply confirms another address, count or value"
  :device_failure     => "the write may have been made: server device failure"
  :acknowledged       => "the write may have been made: acknowledge"
  :gateway_timeout    => "the write may have been made: gateway target device failed to respond"
}
