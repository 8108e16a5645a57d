// Tries plans to write on generated maps, against slow models that share no code with the planner.

import ./builders { device, float, integer, setting, writable_flag }
import ./formats { Encoding, Order, Scale, Value }
import ./helpers { answer, confirmation, masked, written }
import ./henhouse { plan }
import ./register_map { AddressRange, Reading, RegisterMap }
import ./request { Sample }
import ./rtu { Bank }
import ./write_error { BadChange, WriteError }
import ./write_request { WriteRequest }
import ./writes { Change, plan_writes }

// A small device's settings, from the lowest address up. Most of them touch, and most are changed.
type Die = Int where 0 <= it < 6
data Slot { encoding: Encoding?, word_order: Order, gap: Die, skip: Die, number: i16, rank: u8 }

// A change as the model sees it.
data Wish { name: Text, address: Int, width: Int, number: F64, value: F64, rank: u8 }

// The scale is (raw * -2 + 6) / 8, and a number is in sixteenths, so every step here is exact.
fn small_house(slots: [Slot], limit: Int) -> (RegisterMap, List<Wish>) {
  scale = Scale { multiplier: -2, offset: 6, divisor: 8 }
  var readings = List<Reading>(), wishes = List<Wish>(), address = 0
  for i, slot in slots.first_items(12) {
    if slot.gap == 5 { address += 1 }
    is_unsigned = slot.encoding is some(:uint16 | :uint32)
    quarters = if is_unsigned { Int(slot.number).abs() } else { Int(slot.number) }
    number = F64(12 - quarters) / 16.0

    var format = float(slot.word_order, scale), value = number
    if slot.encoding is some(encoding) {
      format = integer(encoding, slot.word_order, scale)
      value = F64(3 - quarters.sign() * ((quarters.abs() + 2) / 4)) / 4.0
    }

    width = if slot.encoding is some(:uint16 | :int16) { 1 } else { 2 }
    readings.push(setting("s{i}", address, format, -5000.0, 5000.0))
    if slot.skip != 5 {
      wishes.push(Wish { name: "s{i}", address, width, number, value, rank: slot.rank })
    }

    address += width
  }

  (device(readings.reversed(), max_registers: 125, max_write_registers: limit), wishes)
}

fn plan_wishes(map: RegisterMap, wishes: [Wish]) -> List<WriteRequest> fails WriteError {
  shuffled = wishes.sorted_by(wish => wish.rank)
  plan_writes(map, shuffled.map(wish => Change { name: wish.name, number: wish.number }))
}

// The addresses of each request, with each setting joining the last request if it can.
fn grouped_addresses(wishes: [Wish], limit: Int) -> List<List<Int>> {
  var groups = List<List<Int>>()
  for wish in wishes {
    joins =
      groups.last() is some(last) and last.has(wish.address - 1) and last.size + wish.width <= limit
    if not joins { groups.push([]) }
    for i in 0..wish.width { groups[groups.size - 1].push(wish.address + i) }
  }

  groups
}

test "a device's named registers change and no others, and each polls as it was promised" (
  slots: List<Slot>,
  spare: Die,
) {
  limit = 2 + spare
  (map, wishes) = small_house(slots, limit)
  requests = plan_wishes(map, wishes)
  expect requests.map(request => written(request.frame()).map(change => change.0))
    == grouped_addresses(wishes, limit)
  expect requests.flat_map(request => request.settings()).map(each => (each.name, each.value))
    == wishes.map(wish => (wish.name, wish.value))

  var registers = List.filled(36, u16(0xffff))
  for request in requests {
    for (address, word) in written(request.frame()) { registers[address] = word }
    expect request.check_reply(confirmation(request.frame())) == :confirmed
  }

  for wish in wishes {
    poll = plan(map, [wish.name])[0]
    expect poll.decode(answer(poll.frame(), (_, address) => registers[address]))
      == :samples([Sample { name: wish.name, value: :measurement(wish.value) }])
  }
}

test "changes fail exactly if a setting is too wide or forbidden, wherever the ranges lie" (
  slots: List<Slot>,
  spare: Die,
  gaps: List<(Bank, u8, Die)>,
) {
  limit = 1 + spare
  (open, wishes) = small_house(slots, limit)
  forbidden = gaps.first_items(3).map(((bank, first, more)) => {
    AddressRange { bank, first: first % 24, last: first % 24 + more }
  })

  var faults = List<BadChange>()
  for wish in wishes {
    if wish.width > limit {
      faults.push(BadChange { name: wish.name, fault: :too_wide, is_flag: false })
    }

    for address in wish.address..wish.address + wish.width {
      if forbidden.any(range => range.bank is :holding and range.first <= address <= range.last) {
        faults.push(BadChange { name: wish.name, fault: :forbidden, is_flag: false })
      }
    }
  }

  map = RegisterMap { ..open, forbidden }
  if faults.is_empty() {
    expect plan_wishes(map, wishes).size == grouped_addresses(wishes, limit).size
  } else {
    expect plan_wishes(map, wishes) fails :bad_change(bad) and faults.has(bad)
  }
}

// A register that's a number, or has up to four flags. A flag's codes use only those four bits.
type Nibble = Int where 0 <= it < 16
data Switch { is_named: Bool, is_on: Bool, code: Nibble?, rank: u8 }
type Register = number(u8) | flags([Switch; 4])

const flag_bits = [0, 7, 8, 15]

fn spread(nibble: Int) -> Int {
  var word = 0
  for i, bit in flag_bits { word += nibble / 2.pow(i) % 2 * 2.pow(bit) }
  word
}

// What the register should hold afterward, worked out a bit at a time and with no masks.
fn switched(before: Int, switches: [Switch]) -> Int {
  var word = before
  for i, switch in switches {
    worth = 2.pow(flag_bits[i])
    if switch.is_named {
      word += (if switch.is_on { worth } else { 0 }) - word / worth % 2 * worth
    }
  }

  word
}

// The map and the wishes for registers that follow one another from address 0.
fn mixed_house(registers: [Register], limit: Int) -> (RegisterMap, List<Wish>) {
  var readings = List<Reading>(), wishes = List<Wish>()
  for address, register in registers {
    match register {
      :number(n) => {
        name = "n{address}"
        readings.push(setting(name, address, integer(:uint16), 0.0, 255.0))
        wishes.push(Wish { name, address, width: 1, number: F64(n), value: F64(n), rank: n })
      }
      :flags(switches) => for i, switch in switches {
        (name, number) = ("f{address}.{i}", if switch.is_on { 1.0 } else { 0.0 })
        missing: List<Int> = if switch.code is some(code) { [spread(code)] } else { [] }
        readings.push(writable_flag(name, address, flag_bits[i], missing))
        if switch.is_named {
          wishes.push(Wish { name, address, width: 1, number, value: number, rank: switch.rank })
        }
      }
    }
  }

  (device(readings.reversed(), max_registers: 125, max_write_registers: limit), wishes)
}

// The named flags that would poll as absent, found by trying all that their registers could hold.
fn flags_at_risk(registers: [Register]) -> List<Text> {
  var names = List<Text>()
  for address, register in registers {
    :flags(switches) = register else continue
    outcomes = List.filled_by(16, before => switched(spread(before), switches))
    for i, switch in switches {
      if switch.is_named and switch.code is some(code) and outcomes.has(spread(code)) {
        names.push("f{address}.{i}")
      }
    }
  }

  names
}

test "flags among numbers change just their own bits and poll as promised, or else risk a code" (
  drawn: List<Register>,
  spare: Die,
  before: u16,
) {
  registers = drawn.first_items(each(1, 3, 8))
  (map, wishes) = mixed_house(registers, 1 + spare)
  at_risk = flags_at_risk(registers)
  if not at_risk.is_empty() {
    expect plan_wishes(map, wishes) fails :bad_change(bad)
      and bad.fault is :missing_code
      and at_risk.has(bad.name)
    return
  }

  requests = plan_wishes(map, wishes)
  expect requests.flat_map(request => request.settings()).map(each => (each.name, each.value))
    == wishes.map(wish => (wish.name, wish.value))

  var contents = List.filled(registers.size, before)
  var masked_at = List<Int>(), written_at = List<List<Int>>()
  for request in requests {
    frame = request.frame()
    if frame[1] == 22 {
      address = Int(frame.load_be16(2))
      contents[address] = masked(frame, contents[address])
      masked_at.push(address)
    } else {
      for (address, word) in written(frame) { contents[address] = word }
      written_at.push(written(frame).map(change => change.0))
    }

    expect request.check_reply(confirmation(frame)) == :confirmed
  }

  numbers = wishes.filter(wish => registers[wish.address] is :number(_))
  expect written_at == grouped_addresses(numbers, 1 + spare)
  expect masked_at.size == registers.count(
    register => register is :flags(switches) and switches.any(switch => switch.is_named)
  )
  for address, register in registers {
    expect Int(contents[address]) == match register {
      :number(n) => Int(n)
      :flags(switches) => switched(before, switches)
    }
  }

  for wish in wishes {
    poll = plan(map, [wish.name])[0]
    value: Value = if numbers.has(wish) {
      :measurement(wish.value)
    } else {
      :flag(wish.value == 1.0)
    }

    expect poll.decode(answer(poll.frame(), (_, address) => contents[address]))
      == :samples([Sample { name: wish.name, value }])
  }
}
