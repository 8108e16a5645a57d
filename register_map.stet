// A device's register map, as the caller describes it. Its numbers are plain Ints, so that a
// mistake in one comes back to a C caller as a failure, where a ranged type would abort its
// process.

must not panic

part overlaps

import ./formats { Flaw, Format }
import ./rtu { Bank, address_count }

pub data RegisterMap {
  // The device's number on the bus, from 1 to 247.
  unit: Int,
  // The most registers that the device will send in one reply, from 1 to 125.
  max_registers: Int,
  // The addresses that no request may touch. They may overlap, and be in any order.
  forbidden: List<AddressRange> = [],
  // Readings may share registers, as the flags of a status word do.
  readings: List<Reading>,
  // The most registers that the device takes in one write, from 1 to 123. It's ignored unless a
  // reading is writable.
  max_write_registers: Int = 0,
}

// Both ends are included.
pub data AddressRange { bank: Bank, first: Int, last: Int }

pub data Reading {
  name: Text,
  bank: Bank,
  // The first register's address as it's sent, from 0 to 65535. A manual's 40001 is usually 0 here.
  address: Int,
  format: Format,
  // The numbers that it may be set to, if it's a setting. Only an integer, a float or a flag in
  // the holding registers can be one. No two may share a register, except flags whose bits differ.
  // A writable number may overlap a number or a text that isn't writable only if the two have
  // exactly the same registers.
  writable: ValueRange? = none,
}

// In the units that a poll returns. Both ends are included, and have to be finite. A float also
// takes any finite number that it would store, bit for bit, as it would an end.
pub data ValueRange { lowest: F64, highest: F64 }

// A NaN is in no range.
pub fn ValueRange.has(self, number: F64) -> Bool { @lowest <= number <= @highest }

// The address after the reading's last register.
pub fn Reading.end(self) -> Int {
  proved require @is_sound()

  @address + @format.registers()
}

pub fn Reading.is_flag(self) -> Bool { @format is :flag(_) }

pub type BadMap =
  | bad_unit
  | bad_limit
  | bad_range(Size)  // Its index in `forbidden`.
  | duplicate_name(Text)
  | bad_address(Text)
  | bad_format(BadFormat)
  | bad_write_limit
  | cannot_be_writable(Text)  // It's a text, or in the input registers.
  | bad_value_range(Text)
  | shared_register(Overlap)  // At least one of them is a number.
  | shared_bit(Overlap)       // Both are flags.
  | partial_overlap(PartialOverlap)

pub data BadFormat { name: Text, flaw: Flaw }

// The names of two settings, in the map's order.
pub data Overlap { first: Text, second: Text }

// The names of a writable number, and of a number or a text that isn't writable. They share a
// register, but don't have exactly the same ones.
pub data PartialOverlap { setting: Text, reading: Text }

BadMap is Shown {
  fn text(self) -> Text {
    match self {
      :bad_unit => "the unit isn't from 1 to 247"
      :bad_limit => "max_registers isn't from 1 to 125"
      :bad_range(index) => "forbidden[{index}] is backward, or outside 0 to 65535"
      :duplicate_name(name) => "two readings are named {name}"
      :bad_address(name) => "{name} has a register outside 0 to 65535"
      :bad_format(bad) => "{bad.name} {describe(bad.flaw)}"
      :bad_write_limit => "max_write_registers isn't from 1 to 123"
      :cannot_be_writable(name) => "{name} is writable, but is a text or an input register"
      :bad_value_range(name) => "{name} has a range that's backward or not finite"
      :shared_register(both) => "the settings {both.first} and {both.second} share a register"
      :shared_bit(both) => "the settings {both.first} and {both.second} are the same bit"
      :partial_overlap(both) => {
        "the setting {both.setting} overlaps {both.reading}, but their registers aren't the same"
      }
    }
  }
}

table describe(flaw: Flaw) -> Str {
  :bad_scale        => "has a multiplier or a divisor of 0"
  :bad_missing_code => "has a missing-value code that its registers can't hold"
  :bad_bit          => "has a bit that isn't from 0 to 15"
  :bad_text_size    => "is a text of less than one register"
}

pub fn RegisterMap.check(self) fails BadMap {
  claim succeeds == @is_sound()
  claim if fails problem { @has_mistake(problem) }

  if not 1 <= @unit <= 247 { fail :bad_unit }
  if not 1 <= @max_registers <= rtu.max_registers { fail :bad_limit }
  for index, range in @forbidden {
    if not 0 <= range.first <= range.last < address_count { fail :bad_range(index) }
  }

  var names = Set<Text>()
  for at, reading in @readings {
    invariant every name in names {
      any i in 0..at { @readings[i].name == name }
    }

    // So `names` has exactly the names that came before.
    invariant every i in 0..at { names.has(@readings[i].name) }

    reading.check()
    if names.has(reading.name) { fail :duplicate_name(reading.name) }
    names.add(reading.name)
  }

  @check_settings()
  @check_partial_overlaps()
}

// Takes the settings in the map's order, so the first one that has a mistake is the one reported.
fn RegisterMap.check_settings(self) fails BadMap {
  proved require every reading in @readings { reading.is_sound() }
  claim succeeds == @has_sound_settings()
  claim if fails problem { @has_mistake(problem) }

  var registers = RegisterOwners {}, bits = BitOwners {}
  for at, reading in @readings {
    // The owners stand for all the settings so far, so a new one need only be held against them.
    invariant registers.are_of(@readings, at) and bits.are_of(@readings, at)

    range = reading.writable else continue
    reading.check_writable(range)
    if not 1 <= @max_write_registers <= rtu.max_write_registers { fail :bad_write_limit }

    registers.add(@readings, at)
    bits.add(@readings, at)
  }
}

fn Reading.check(self) fails BadMap {
  claim succeeds == @is_sound()

  if @format.flaw() is some(flaw) { fail :bad_format(BadFormat { name: @name, flaw }) }
  if not 0 <= @address <= address_count - @format.registers() { fail :bad_address(@name) }
}

fn Reading.check_writable(self, range: ValueRange) fails BadMap {
  claim succeeds == (@can_be_setting() and range.is_sound())

  if @bank is :input or @format is :text(_) { fail :cannot_be_writable(@name) }
  if not (range.lowest.is_finite()
      and range.highest.is_finite()
      and range.lowest <= range.highest) {
    fail :bad_value_range(@name)
  }
}

pub spec fn RegisterMap.is_sound(self) -> Bool {
  1 <= @unit <= 247
    and 1 <= @max_registers <= 125
    and every range in @forbidden { 0 <= range.first <= range.last <= 65_535 }
    and every reading in @readings { reading.is_sound() }
    and every j in 0..@readings.size {
      every i in 0..j { @readings[i].name != @readings[j].name }
    }
    and @has_sound_settings()
    and @has_no_partial_overlap()
}

spec fn RegisterMap.has_sound_settings(self) -> Bool {
  every reading in @readings {
    if reading.writable is not none { reading.is_setting() and 1 <= @max_write_registers <= 123 }
  }
    and every j in 0..@readings.size {
      every i in 0..j { not are_overlapping_settings(@readings[i], @readings[j]) }
    }
}

pub spec fn RegisterMap.has_mistake(self, mistake: BadMap) -> Bool {
  match mistake {
    :bad_unit => not 1 <= @unit <= 247
    :bad_limit => not 1 <= @max_registers <= 125
    :bad_range(index) => {
      @forbidden.get(index) is some(range) and not 0 <= range.first <= range.last <= 65_535
    }
    :duplicate_name(name) => any j in 0..@readings.size {
      @readings[j].name == name and any i in 0..j { @readings[i].name == name }
    }
    :bad_address(name) => any reading in @readings {
      reading.name == name and reading.format.is_sound() and not reading.is_sound()
    }
    :bad_format(bad) => any reading in @readings {
      reading.name == bad.name
        and not reading.format.is_sound()
        and reading.format.has_flaw(bad.flaw)
    }
    :bad_write_limit => {
      not 1 <= @max_write_registers <= 123 and any reading in @readings { reading.is_setting() }
    }
    :cannot_be_writable(name) => any reading in @readings {
      reading.name == name and reading.writable is not none and not reading.can_be_setting()
    }
    :bad_value_range(name) => any reading in @readings {
      reading.name == name and reading.writable is some(range) and not range.is_sound()
    }
    :shared_register(both) | :shared_bit(both) => any j in 0..@readings.size {
      @readings[j].name == both.second and any i in 0..j {
        @readings[i].name == both.first
          and are_overlapping_settings(@readings[i], @readings[j])
          and (mistake is :shared_bit(_)) == (@readings[i].is_flag() and @readings[j].is_flag())
      }
    }
    :partial_overlap(both) => any reading in @readings {
      reading.name == both.reading and any setting in @readings {
        setting.name == both.setting and partly_overlaps(setting, reading)
      }
    }
  }
}

pub spec fn Reading.is_sound(self) -> Bool {
  @format.is_sound() and @address >= 0 and @address + @format.registers() <= 65_536
}

// Whether none of these addresses is forbidden.
pub spec fn avoids(map: RegisterMap, bank: Bank, start: Int, count: Int) -> Bool {
  every range in map.forbidden {
    range.bank != bank or range.last < start or range.first >= start + count
  }
}

pub spec fn lists(readings: [Reading], reading: Reading) -> Bool {
  any other in readings { identical(other, reading) }
}

pub spec fn Reading.is_setting(self) -> Bool {
  @can_be_setting() and @writable is some(range) and range.is_sound()
}

spec fn Reading.can_be_setting(self) -> Bool {
  @bank is :holding and @format is :integer(_) | :float(_) | :flag(_)
}

spec fn ValueRange.is_sound(self) -> Bool {
  @lowest.is_finite() and @highest.is_finite() and @lowest <= @highest
}
