import ./builders { flag, float, integer, read_only, setting }
import ./formats { Encoding, Order, Scale }

fn ranged(format: Format, lowest: F64, highest: F64) -> Reading {
  setting("s", 0, format, lowest, highest)
}

fn tenths(missing: [Int] = []) -> Format {
  integer(:int16, scale: Scale { divisor: 10 }, missing: missing)
}

test "both ends of a range are accepted, and nothing that would be stored beyond them" {
  target = ranged(each(tenths(), float()), 15.0, 32.0)
  expect accept(target, 15.0).value == 15.0
  expect accept(target, 32.0).value == 32.0

  for number in [14.999999, 32.000002, F64.nan(), F64.infinity(), -F64.infinity()] {
    expect accept(target, number) fails :out_of_range
  }
}

test "only a float takes a number outside its range that rounds to an end" {
  (number, end) = each((15.0.nextafter(0.0), 15.0), (32.0.nextafter(99.0), 32.0))
  expect accept(ranged(float(), 15.0, 32.0), number).value == end
  expect accept(ranged(tenths(), 15.0, 32.0), number) fails :out_of_range
  expect accept(ranged(flag(0), 0.0, 1.0), -5e-324) fails :out_of_range
}

test "a float is held against the ends bit for bit, and only against those that it can store" {
  from_zero = ranged(float(), 0.0, 1e300)
  expect accept(from_zero, each(-1e-60, 2e300, F64.infinity())) fails :out_of_range
  expect accept(ranged(float(), -1.0, 0.0), 1e-60).effect == :words([0, 0])
}

test "a number that stands for an end is still never stored as a missing-value code" {
  alarm = ranged(float(missing: [25.1]), 5.0, 25.1)
  expect accept(alarm, each(25.1, 25.100000381469727)) fails :missing_code
}

test "an integer can't round out of either end of its range" {
  narrow = ranged(tenths(), 15.04, 15.16)
  expect accept(narrow, 15.14).value == 15.1
  expect accept(narrow, each(15.04, 15.16)) fails :out_of_range
}

test "a float may round out of its range" {
  expect accept(ranged(float(), 5.0, 25.1), 25.1).value == 25.100000381469727
}

// With no encoding, it's a float. The ends are in thousandths, which few floats are.
test "whatever a setting is set to, the value that it polls as can be written back" (
  encoding: Encoding?,
  word_order: Order,
  multiplier: i16,
  offset: i32,
  divisor: i16,
  thousandths: [i32; 3],
) {
  if multiplier == 0 or divisor == 0 { return }
  scale = Scale { multiplier, offset, divisor }
  format = match encoding {
    some(whole) => integer(whole, word_order, scale)
    none => float(word_order, scale)
  }

  numbers = thousandths.sorted().map(n => F64(n) / 1000.0)
  drawn = ranged(format, numbers[0], numbers[2])
  for number in numbers {
    saved = accept(drawn, number) catch fault {
      expect format is :integer(_) and fault is :does_not_fit | :out_of_range
      continue
    }

    // The next test has this case.
    left = (number * F64(divisor) - F64(offset)).abs()
    if format is :float(_) and 0.0 < left < F64(offset).abs() * 1e-7 { continue }

    expect accept(drawn, saved.value).value == saved.value
  }
}

// The doubles then have fewer digits left than a float has, so the value is stored as another
// float.
test "an end can't always be written back if the offset cancels nearly all of it" {
  scale = Scale { multiplier: -9, offset: -121_082_334, divisor: -1713 }
  odd = ranged(float(scale: scale), 0.0, 70_684.375)
  saved = accept(odd, 70_684.375)
  expect saved.effect is :words(words) and odd.format.encode(saved.value) != words
  expect accept(odd, saved.value) fails :out_of_range
}

test "a range that's wider than the registers doesn't make a number fit" {
  expect accept(ranged(tenths(), -1e300, 1e300), 3276.8) fails :does_not_fit
  expect accept(ranged(float(), -1e300, 1e300), -1e39) fails :does_not_fit
}

test "an integer is never stored as a missing-value code, however that's written" {
  short = ranged(tenths(missing: [7, each(-1, 0xffff)]), -5.0, 5.0)
  expect accept(short, each(-0.1, -0.05, 0.7)) fails :missing_code
  expect accept(short, -0.04).effect == :words([0])

  swapped = integer(:uint32, :low_first, missing: [0x1_0000])
  expect accept(ranged(swapped, 0.0, 1e6), 65_536.0) fails :missing_code
  expect accept(ranged(swapped, 0.0, 1e6), 1.0).effect == :words([1, 0])
}

test "a float is never stored as a missing-value code, even by rounding" {
  alarm = ranged(float(missing: [-999.9, 0.0]), -1000.0, 1000.0)
  expect accept(alarm, each(-999.9, -999.900001, 0.0, 1e-60)) fails :missing_code
  expect accept(alarm, -0.0).effect == :words([0x8000, 0])
}

test "a flag takes only 0 and 1, however wide its range is, and nothing is rounded" {
  bit = u8(each(0, 15))
  lights = ranged(flag(bit), -9.0, 9.0)
  expect accept(lights, 0.0).effect == :switch(Switch { bit, is_on: false })
  expect accept(lights, 1.0).effect == :switch(Switch { bit, is_on: true })
  expect accept(lights, 0.0).value == 0.0 and accept(lights, 1.0).value == 1.0
  for number in [-1.0, 5e-324, 0.5, 1.0.nextafter(0.0), 1.0.nextafter(2.0), 2.0] {
    expect accept(lights, number) fails :does_not_fit
  }
}

test "a reading with no range isn't writable" {
  age = read_only("age", 0, tenths())
  expect accept(age, 1.0) fails :not_writable
}
