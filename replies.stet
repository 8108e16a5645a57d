// Explains a bad reply or a refusal, whether it's to a poll or to a write.

must not panic

// Why some bytes aren't a reply to the request, or don't say whether a write was made.
pub type BadReply =
  | too_short
  | bad_checksum
  | wrong_unit
  | wrong_function
  | wrong_size
  // It confirms another address, count, value or mask. Only a write gets this.
  | wrong_confirmation
  // Only a write gets these three exceptions as bad replies, since it may have been made.
  | device_failure   // Exception 4: the device failed while it was acting.
  | acknowledged     // Exception 5: the device accepted the write, and is still working on it.
  | gateway_timeout  // Exception 11: a gateway got no answer from the device.

BadReply is Shown {
  fn text(self) -> Text {
    match self {
      :too_short => "the reply is too short to be a Modbus frame"
      :bad_checksum => "the reply's checksum is wrong"
      :wrong_unit => "the reply is from another unit"
      :wrong_function => "the reply is for another function"
      :wrong_size => "the reply's size doesn't fit the request"
      :wrong_confirmation => "the reply confirms another address, count or value"
      :device_failure => device_failure_text
      :acknowledged => acknowledged_text
      :gateway_timeout => gateway_timeout_text
    }
  }
}

// These are put together once, as the library is built.
const device_failure_text: Str = in_doubt(4)
const acknowledged_text: Str = in_doubt(5)
const gateway_timeout_text: Str = in_doubt(11)

fn in_doubt(code: u8) -> Text { "the write may have been made: {refusal_text(code)}" }

// Returns a message for a log.
export fn bad_reply_text(problem: BadReply) -> Text { "{problem}" }

// Returns the Modbus standard's name for an exception code.
export fn refusal_text(code: u8) -> Text {
  match code {
    1 => "illegal function"
    2 => "illegal data address"
    3 => "illegal data value"
    4 => "server device failure"
    5 => "acknowledge"
    6 => "server device busy"
    8 => "memory parity error"
    10 => "gateway path unavailable"
    11 => "gateway target device failed to respond"
    else => "exception code {code}"
  }
}
