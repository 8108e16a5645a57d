import ./builders { flag, integer, read_only, text }
import ./formats { Scale }
import ./helpers { with_checksum }

fn example() -> Request {
  tenths = integer(:int16, scale: Scale { divisor: 10 }, missing: [0x8000])
  readings = [
    read_only("inside", 100, tenths, :input),
    read_only("outside", 101, tenths, :input),
    read_only("eggs", 103, integer(:uint32, :low_first), :input),
    read_only("fan", 105, flag(0), :input),
    read_only("alarm", 105, flag(9), :input),
    read_only("house", 106, text(1), :input),
  ]

  Request(Query { unit: 9, bank: :input, start: 100, count: 7 }, readings)
}

test "a request says what to send, and what to expect" {
  expect example().frame()[..] == with_checksum([9, 4, 0, 100, 0, 7])
  expect example().reply_size() == 19
  expect example().names() == ["inside", "outside", "eggs", "fan", "alarm", "house"]
}

test "each reading is decoded from its own registers" {
  reply = with_checksum([9, 4, 14, 0xff, 0xf1, 0x80, 0, 0xde, 0xad, 0, 2, 0, 1, 2, 0, 'B', '2'])
  expect example().decode(reply) == :samples([
    Sample { name: "inside", value: :measurement(-1.5) },
    Sample { name: "outside", value: :absent },
    Sample { name: "eggs", value: :measurement(65_538.0) },
    Sample { name: "fan", value: :flag(false) },
    Sample { name: "alarm", value: :flag(true) },
    Sample { name: "house", value: :text("B2") },
  ])
}

test "a garbled text doesn't cost the other readings their values" {
  reply = with_checksum([9, 4, 14, 0, 215, 0, 0, 0, 0, 0, 0, 0, 0, 0, 0, 0xff, 0xff])
  :samples(samples) = example().decode(reply) else panic("this isn't a refusal")
  expect samples[0].value == :measurement(21.5) and samples[5].value == :garbled
}

test "a refusal is an answer, whatever its code, and a bad reply is a failure" {
  for code in 0..=255 {
    expect example().decode(with_checksum([9, 0x84, u8(code)])) == :refused(u8(code))
  }

  expect example().decode([9, 0x84, 2, 0, 0]) fails :bad_checksum
}
