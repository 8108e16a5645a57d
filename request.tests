import ./builders { flag, integer, read_only, text }
import ./formats { Scale }
import ./helpers { with_checksum }

fn example() -> Request {
  tenths = integer(:int16, scale: Scale { divisor: 10 }, missing: [0x8000])
  readings = [
    read_only("inside", 100, tenths, :input),
    read_only("outside", 101, tenths, :input),
    read_only("eggs", 103, integer(:uint32, :low_first), :input),
    read_only("fan", 105, flag(0), :input),
    read_only("alarm", 105, flag(9), :input),
    read_only("house", 106, text(1), :input),
  ]

  Request(Query { unit: 9, bank: :input, start: 100, count: 7 }, readings)
}

test "a request says what to send, and what to expect" {
  expect example().frame()[..] == with_checksum([9, 4, 0, 100, 0, 7])
  expect example().reply_size() == 19
  expect example().names() == ["inside", "outside", "eggs", "fan", "alarm", "house"]
}

test "each reading is decoded from its own registers" {
  reply = with_checksum([9, 4, 14, 0xff, 0xf1, 0x80, 0, 0xde, 0xad, 0, 2, 0, 1, 2, 0, 'B', '2'])
  expect example().decode(reply) == :samples([
    Sample { name: "inside", value: :measurement(-1.5) },
    Sample { name: "outside", value: :absent },
    Sample { name: "eggs", value: :measurement(65_538.0) },
    Sample { name: "fan", value: :flag(false) },
    Sample { name: "alarm", value: :flag(true) },
    Sample { name: "house", value: :text("B2") },
  ])
}

test "a garbled text doesn't cost the other readings their values" {
  reply = with_checksum([9, 4, 14, 0, 215, 0, 0, 0, 0, 0, 0, 0, 0, 0, 0, 0xff, 0xff])
  :samples(samples) = example().decode(reply) else panic("this isn't a refusal")
  expect samples[0].value == :measurement(21.5) and samples[5].value == :garbled
}

test "a refusal is an answer, and a bad reply is a failure" {
  expect example().decode(with_checksum([9, 0x84, 2])) == :refused(2)
  expect refusal_text(2) == "illegal data address"
  expect refusal_text(200) == "exception code 200"
  expect example().decode([9, 0x84, 2, 0, 0]) fails :bad_checksum
  expect bad_reply_text(:bad_checksum) == "the reply's checksum is wrong"
}

// These are from section 7 of the Modbus Application Protocol Specification, V1.1b3.
const standard_names: List<(u8, Text)> = [
  (0x01, "ILLEGAL FUNCTION"),
  (0x02, "ILLEGAL DATA ADDRESS"),
  (0x03, "ILLEGAL DATA VALUE"),
  (0x04, "SERVER DEVICE FAILURE"),
  (0x05, "ACKNOWLEDGE"),
  (0x06, "SERVER DEVICE BUSY"),
  (0x08, "MEMORY PARITY ERROR"),
  (0x0a, "GATEWAY PATH UNAVAILABLE"),
  (0x0b, "GATEWAY TARGET DEVICE FAILED TO RESPOND"),
]

test "every refusal is logged by the standard's name for it, or else by its number" {
  names = Map.of_pairs(standard_names)
  for number in 0..=255 {
    code = u8(number)
    expect example().decode(with_checksum([9, 0x84, code])) == :refused(code)
    expect refusal_text(code) == (names.get(code) else "EXCEPTION CODE {number}").lower_ascii()
  }
}

test bad_reply_text {
  :too_short          => "the reply is too short to be a Modbus frame"
  :bad_checksum       => "the reply's checksum is wrong"
  :wrong_unit         => "the reply is from another unit"
  :wrong_function     => "the reply is for another function"
  :wrong_size         => "the reply's size doesn't fit the request"
  :wrong_confirmation => "the reply confirms another address, count or value"
  :device_failure     => "the write may have been made: server device failure"
  :acknowledged       => "the write may have been made: acknowledge"
  :gateway_timeout    => "the write may have been made: gateway target device failed to respond"
}
