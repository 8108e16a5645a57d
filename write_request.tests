import ./helpers { bytes }
import ./henhouse { plan }
import ./write_helpers { flag_house, house, set }

test "the replies to a write of one register" {
  request = set(house(), [("target", 21.5)])[0]
  expect request.reply_size() == 8
  expect request.check_reply(bytes("11 06 00 0a 00 d7 eb 06")) == :confirmed
  expect request.check_reply(bytes("11 86 03 03 a4")) == :refused(3)
  expect request.check_reply(bytes("11 06 00 0a 00 d2 2b 05")) fails :wrong_confirmation
  expect request.check_reply(bytes("11 06 00 0a 00 d7 eb 07")) fails :bad_checksum
}

test "the confirmation of a longer write doesn't confirm its neighbor" {
  requests = set(house(), [("ration", 1234.56), ("night_offset", -1.25), ("target", 21.25)])
  expect requests[1].reply_size() == 8
  expect requests[1].check_reply(bytes("11 10 00 0c 00 02 83 5b")) == :confirmed
  expect requests[0].check_reply(bytes("11 10 00 0c 00 02 83 5b")) fails :wrong_confirmation
}

test "a flag's replies" {
  request = set(flag_house(), [("lights", 1.0)])[0]
  expect request.reply_size() == 10
  expect request.check_reply(bytes("11 16 00 0b ff fe 00 01 c2 ef")) == :confirmed
  expect request.check_reply(bytes("11 96 01 8f a5")) == :refused(1)
  expect request.check_reply(bytes("11 16 00 0b ff fe 00 00 03 2f")) fails :wrong_confirmation
  expect request.check_reply(bytes("11 16 00 0b ff f6 00 01 43 2d")) fails :wrong_confirmation
  expect request.check_reply(bytes("11 16 00 0b ff fe fb 2b")) fails :wrong_size
}

test "exceptions 4, 5 and 11 to a write are bad replies, each with its own reason" {
  target = set(house(), [("target", 21.5)])[0]
  expect target.check_reply(bytes("11 86 04 42 66")) fails :device_failure
  expect target.check_reply(bytes("11 86 05 83 a6")) fails :acknowledged
  expect target.check_reply(bytes("11 86 0b 02 62")) fails :gateway_timeout

  ration = set(house(), [("ration", 1.0)])[0]
  expect ration.check_reply(bytes("11 90 05 8d c6")) fails :acknowledged
  lights = set(flag_house(), [("lights", 1.0)])[0]
  expect lights.check_reply(bytes("11 96 0b 0f a2")) fails :gateway_timeout
}

test "a write's other exceptions are refusals, as are all of a poll's, and damage comes first" {
  target = set(house(), [("target", 21.5)])[0]
  expect target.check_reply(bytes("11 86 02 c2 64")) == :refused(2)
  expect target.check_reply(bytes("11 86 06 c3 a7")) == :refused(6)
  expect target.check_reply(bytes("11 86 0a c3 a2")) == :refused(10)
  expect target.check_reply(bytes("11 86 05 83 a7")) fails :bad_checksum
  expect target.check_reply(bytes("11 90 05 8d c6")) fails :wrong_function

  poll = plan(house(), ["target"])[0]
  expect poll.decode(bytes("11 83 04 41 36")) == :refused(4)
  expect poll.decode(bytes("11 83 0b 01 32")) == :refused(11)
}
