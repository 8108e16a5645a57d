// Finds the three ways in which a map's readings mustn't overlap: two settings in one register,
// unless both are flags; two writable flags on one bit; and a writable number over part of a value
// that isn't writable.

part of register_map

// For each register that has settings so far, the last one's index in the map's readings.
type RegisterOwners { by_address: Map<Int, Size> = Map() }

// Adds the setting at this index, unless it shares a register that it mustn't.
fn RegisterOwners.add(edit self, readings: [Reading], at: Size) fails BadMap {
  proved require at < readings.size and readings[at].is_sound() and readings[at].is_setting()
  proved require @are_of(readings, at)
  claim if succeeds { @are_of(readings, at + 1) }
  claim succeeds == every i in 0..at { not share_a_register(readings[i], readings[at]) }

  // A setting has one register or two, so these are all of them.
  setting = readings[at]
  (first, last) = (setting.address, setting.end() - 1)
  if (@by_address.get(first) else @by_address.get(last)) is some(owner)
      and not (setting.is_flag() and readings[owner].is_flag()) {
    fail :shared_register(Overlap { first: readings[owner].name, second: setting.name })
  }

  @by_address[first] = at
  if last != first { @by_address[last] = at }
}

// For each address and bit that has a writable flag so far, that flag's index in the map's
// readings.
type BitOwners { by_place: Map<(Int, Int), Size> = Map() }

// Adds the setting at this index if it's a flag, unless its bit is taken.
fn BitOwners.add(edit self, readings: [Reading], at: Size) fails BadMap {
  proved require at < readings.size and readings[at].is_setting()
  proved require @are_of(readings, at)
  claim if succeeds { @are_of(readings, at + 1) }
  claim succeeds == every i in 0..at { not share_a_bit(readings[i], readings[at]) }

  setting = readings[at]
  :flag(flag) = setting.format else return
  place = (setting.address, flag.bit)
  if @by_place.get(place) is some(owner) {
    fail :shared_bit(Overlap { first: readings[owner].name, second: setting.name })
  }

  @by_place[place] = at
}

// Checks that no writable number lies over part of a number or a text that isn't writable.
fn RegisterMap.check_partial_overlaps(self) fails BadMap {
  proved require every reading in @readings { reading.is_sound() }
  proved require @has_sound_settings()
  claim succeeds == @has_no_partial_overlap()
  claim if fails problem { @has_mistake(problem) }

  // These share no register, so their ends are in order too. They're searched, since a text can be
  // as wide as the bank.
  numbers = @readings
    .filter(reading => reading.writable is not none and not reading.is_flag())
    .sorted_by(reading => reading.address)

  for reading in @readings {
    if reading.writable is not none or reading.bank is :input or reading.is_flag() { continue }

    // If the first that reaches it has the same registers, there's no room for a second.
    next = numbers.partition_point(number => number.end() <= reading.address)
    if numbers.get(next) is some(setting)
        and setting.address < reading.end()
        and (setting.address != reading.address or setting.end() != reading.end()) {
      fail :partial_overlap(PartialOverlap { setting: setting.name, reading: reading.name })
    }
  }
}

// Whether these are the owners once the readings before `end` have been added.
spec fn RegisterOwners.are_of(self, readings: [Reading], end: Int) -> Bool {
  end <= readings.size
    and every address, owner in @by_address { owner < end and readings[owner].is_set_at(address) }
    and every i in 0..end {
      if readings[i].writable is not none {
        readings[i].is_setting()
          and @by_address.has(readings[i].address)
          and @by_address.has(readings[i].address + readings[i].format.registers() - 1)
      }
    }
    // A register that holds a number has no other setting.
    and every address, owner in @by_address {
      every i in 0..end {
        if readings[i].is_set_at(address) and not readings[i].is_flag() { owner == i }
      }
    }
}

spec fn BitOwners.are_of(self, readings: [Reading], end: Int) -> Bool {
  end <= readings.size
    and every place, owner in @by_place {
      owner < end
        and readings[owner].is_set_at(place.0)
        and readings[owner].format is :flag(flag)
        and flag.bit == place.1
    }
    and every i in 0..end {
      if readings[i].writable is not none and readings[i].format is :flag(flag) {
        @by_place.has((readings[i].address, flag.bit))
      }
    }
}

spec fn are_overlapping_settings(a: Reading, b: Reading) -> Bool {
  a.writable is not none
    and b.writable is not none
    and a.address < b.address + b.format.registers()
    and b.address < a.address + a.format.registers()
    and not (a.format is :flag(one) and b.format is :flag(other) and one.bit != other.bit)
}

spec fn share_a_register(a: Reading, b: Reading) -> Bool {
  are_overlapping_settings(a, b) and not (a.is_flag() and b.is_flag())
}

spec fn share_a_bit(a: Reading, b: Reading) -> Bool {
  are_overlapping_settings(a, b) and a.is_flag() and b.is_flag()
}

spec fn Reading.is_set_at(self, address: Int) -> Bool {
  @writable is not none and @address <= address < @address + @format.registers()
}

spec fn RegisterMap.has_no_partial_overlap(self) -> Bool {
  every reading in @readings {
    every setting in @readings { not partly_overlaps(setting, reading) }
  }
}

spec fn partly_overlaps(setting: Reading, reading: Reading) -> Bool {
  setting.writable is not none
    and setting.format is :integer(_) | :float(_)
    and reading.writable is none
    and reading.format is :integer(_) | :float(_) | :text(_)
    and reading.bank is :holding
    and setting.address < reading.address + reading.format.registers()
    and reading.address < setting.address + setting.format.registers()
    and not (setting.address == reading.address
      and setting.format.registers() == reading.format.registers())
}
