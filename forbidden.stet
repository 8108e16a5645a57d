// Finds the forbidden addresses that lie ahead of a planner, as it works its way up a bank.

must not panic

import ./register_map { AddressRange, RegisterMap }
import ./rtu { Bank, address_count }

// One bank's forbidden ranges, in order of their starts. It only moves up, so a whole plan passes
// each range once.
pub type ForbiddenWalk {
  pub readonly address: Int,
  ranges: List<AddressRange>,
  // How many of the first ranges are known to end below `address`.
  passed: Size,
}
  claim @passed <= @ranges.size and every i in 0..@passed { @ranges[i].last < @address }
  claim every j in 0..@ranges.size {
    every i in 0..j { @ranges[i].first <= @ranges[j].first }
  }

pub fn ForbiddenWalk.new(map: RegisterMap, bank: Bank) -> ForbiddenWalk {
  claim result.address == 0 and result.is_of(map, bank)

  ranges = map.forbidden.filter(range => range.bank == bank).sorted_by(range => range.first)
  ForbiddenWalk { address: 0, ranges, passed: 0 }
}

// Moves up to `start`, and returns the lowest forbidden address from there on. If there's none,
// that's the end of the bank.
pub fn ForbiddenWalk.next_from(edit self, start: Int) -> Int {
  proved require @address <= start <= address_count
  claim @address == start and identical(@ranges, old @ranges)
  claim every range in @ranges { range.last < start or max(start, range.first) >= result }
  claim result == address_count
    or any range in @ranges { range.last >= start and max(start, range.first) == result }

  @address = start
  while @passed < @ranges.size and @ranges[@passed].last < start { @passed += 1 }

  // The ranges after this one start no sooner, so they don't matter, even if they overlap it.
  next = @ranges.get(@passed) else return address_count
  max(start, next.first)
}

// Whether it has the forbidden ranges of this bank, and no others.
pub spec fn ForbiddenWalk.is_of(self, map: RegisterMap, bank: Bank) -> Bool {
  every range in @ranges { range.bank == bank and map.forbidden.has(range) }
    and every range in map.forbidden {
      if range.bank == bank { @ranges.has(range) }
    }
}
