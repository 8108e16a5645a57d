// Decides whether a setting may take a number, and what its registers would then hold.

must not panic

import ./formats { Format }
import ./register_map { Reading, ValueRange }

// Why a setting can't be changed as asked.
pub type Fault =
  | unknown_name
  | not_writable
  | given_twice
  | too_wide   // It has more registers than the device takes in one write.
  | forbidden  // One of its registers is forbidden.
  // The number is outside the range or isn't finite, or an integer rounds out of it. A float may
  // take a number outside its range if that's stored just as an end would be.
  | out_of_range
  | does_not_fit  // Its registers can't hold the number. A flag holds only 0 and 1.
  // The number would be stored as one of its missing-value codes, or a flag's register could be
  // left holding one.
  | missing_code

// A number that a setting has accepted.
pub type Accepted {
  pub readonly setting: Reading,
  pub readonly number: F64,
  pub readonly effect: Effect,
  // What a poll will return, which rounding may have moved from the number. A flag's is 1 or 0.
  pub readonly value: F64,
}
  claim @setting.is_sound() and is_allowed(@setting, @number)

  // An integer or a float.
  claim if @effect is :words(words) {
    not @setting.is_flag()
      and words.size == @setting.format.registers()
      and @setting.format.stores(words, @number)
      and not @setting.format.says_absent(words)
      and @setting.format.says(words, :measurement(@value))
  }

  // The device never gets anything that no number in the range would give it.
  claim if @effect is :words(words) {
    any inside: F64 {
      is_in_range(@setting, inside) and @setting.format.stores(words, inside)
    }
  }

  claim if @setting.format is :integer(_) { is_in_range(@setting, @value) }

  // A flag.
  claim if @effect is :switch(switch) {
    @setting.format is :flag(flag)
      and switch.bit == flag.bit
      and is_in_range(@setting, @number)
      and @number == (if switch.is_on { 1.0 } else { 0.0 })
      and identical(@value, if switch.is_on { 1.0 } else { 0.0 })
  }

// What a write has to do to the setting's registers.
pub type Effect =
  | words(List<u16>)  // An integer or a float replaces them whole.
  | switch(Switch)    // A flag changes one bit.

pub data Switch { bit: u8, is_on: Bool }

pub fn Accepted.start(self) -> Int { @setting.address }

// The address after its last register.
pub fn Accepted.end(self) -> Int {
  claim result == @start() + @setting.format.registers()

  @setting.end()
}

pub fn accept(setting: Reading, number: F64) -> Accepted fails Fault {
  proved require setting.is_sound() and (setting.writable is none or setting.is_setting())
  claim succeeds == can_take(setting, number)
  claim if succeeds {
    identical(result.setting, setting) and identical(result.number, number)
  }

  claim if fails fault { refuses(setting, number, fault) }

  range = setting.writable else fail :not_writable
  match setting.format {
    :flag(flag) => accept_flag(setting, flag.bit, range, number)
    else => accept_number(setting, range, number)
  }
}

fn accept_number(setting: Reading, range: ValueRange, number: F64) -> Accepted fails Fault {
  proved require setting.is_sound() and setting.is_setting() and not setting.is_flag()
  proved require identical(setting.writable, some(range))

  if not range.has(number) and not stands_for_an_end(setting.format, range, number) {
    fail :out_of_range
  }

  words = setting.format.encode(number) else fail :does_not_fit

  // This is a poll's own decoder, so the two can't disagree about the value or about a code.
  :measurement(value) = setting.format.decode(words) else fail :missing_code

  // A float is let off, or an end of its range such as 25.1, which no float is, couldn't be set.
  if setting.format is :integer(_) and not range.has(value) { fail :out_of_range }
  Accepted { setting, number, effect: :words(words), value }
}

// A float that's set to an end of its range can poll as just outside it, as 25.1 does. That value
// has to be taken too, or a saved setting couldn't be restored.
fn stands_for_an_end(format: Format, range: ValueRange, number: F64) -> Bool {
  format is :float(_)
    and number.is_finite()
    and format.encode(number) is some(words)
    and (format.encode(range.lowest) == words or format.encode(range.highest) == words)
}

// A flag's codes can't be judged without the flags that are switched with it, so `plan_writes` does
// that.
fn accept_flag(setting: Reading, bit: Int, range: ValueRange, number: F64) -> Accepted fails Fault {
  proved require setting.is_sound() and setting.format is :flag(flag) and flag.bit == bit
  proved require identical(setting.writable, some(range))

  if not range.has(number) { fail :out_of_range }
  if number != 1.0 and number != 0.0 { fail :does_not_fit }

  is_on = number == 1.0
  effect = Effect.switch(Switch { bit: u8(bit), is_on })
  Accepted { setting, number, effect, value: if is_on { 1.0 } else { 0.0 } }
}

// Whether the number is in the range, or the setting is a float that stores it as it would an end.
pub spec fn is_allowed(setting: Reading, number: F64) -> Bool {
  is_in_range(setting, number)
    or (setting.writable is some(range)
      and number.is_finite()
      and (setting.format.is_same_float(number, range.lowest)
        or setting.format.is_same_float(number, range.highest)))
}

pub spec fn is_in_range(setting: Reading, number: F64) -> Bool {
  setting.writable is some(range) and range.lowest <= number and number <= range.highest
}

pub spec fn can_take(setting: Reading, number: F64) -> Bool {
  setting.writable is some(range)
    and is_allowed(setting, number)
    and setting.format.can_hold(number)
    and not setting.format.rounds_to_code(number)
    and not setting.format.rounds_outside(number, range.lowest, range.highest)
}

// Whether this is really a reason for the setting to refuse the number.
pub spec fn refuses(setting: Reading, number: F64, fault: Fault) -> Bool {
  match fault {
    :not_writable => setting.writable is none
    :out_of_range => setting.writable is some(range)
      and (not is_allowed(setting, number)
        or setting.format.rounds_outside(number, range.lowest, range.highest))
    :does_not_fit => not setting.format.can_hold(number)
    :missing_code => setting.format.rounds_to_code(number)
    :unknown_name | :given_twice | :too_wide | :forbidden => false
  }
}
