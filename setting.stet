// Decides whether a setting may take a number, and what its registers would then hold.

must not panic

import ./register_map { Reading }

// Why a setting can't be changed as asked.
pub type Fault =
  | unknown_name
  | not_writable
  | given_twice
  | too_wide   // It has more registers than the device takes in one write.
  | forbidden  // One of its registers is forbidden.
  // The number is outside the range or isn't finite, or an integer rounds out of it.
  | out_of_range
  | does_not_fit  // Its registers can't hold the number.
  | missing_code  // The number would be stored as one of its missing-value codes.

// A number that a setting has accepted.
pub type Accepted {
  pub readonly setting: Reading,
  pub readonly words: List<u16>,
  // What a poll will return, which rounding may have moved from the number.
  pub readonly value: F64,
}

pub fn accept(setting: Reading, number: F64) -> Accepted fails Fault {
  proved require setting.is_sound()

  range = setting.writable else fail :not_writable
  if not range.has(number) { fail :out_of_range }
  words = setting.format.encode(number) else fail :does_not_fit

  // This is a poll's own decoder, so the two can't disagree about the value or about a code.
  :measurement(value) = setting.format.decode(words) else fail :missing_code

  // A float is let off, or an end of its range such as 25.1, which no float is, couldn't be set.
  if setting.format is :integer(_) and not range.has(value) { fail :out_of_range }
  Accepted { setting, words, value }
}
