import ./builders { float, integer, text }

fn decode_text(words: [u16], byte_order: Order = :high_first) -> Value {
  text(words.size, byte_order).decode(words)
}

test "integers at the ends of their ranges" {
  expect integer(:uint16).decode([0xffff]) == :measurement(65_535.0)
  expect integer(:int16).decode([0x7fff]) == :measurement(32_767.0)
  expect integer(:int16).decode([0x8000]) == :measurement(-32_768.0)
  expect integer(:uint32).decode([0xffff, 0xfffe]) == :measurement(4_294_967_294.0)
  expect integer(:int32).decode([0x7fff, 0xffff]) == :measurement(2_147_483_647.0)
  expect integer(:int32).decode([0x8000, 0x0000]) == :measurement(-2_147_483_648.0)
}

test "any 32-bit integer reads back, in either word order" (n: i32) {
  (high, low) = (u16.wrap(n >> 16), u16.wrap(n))
  expect integer(:int32).decode([high, low]) == :measurement(F64(n))
  expect integer(:int32, :low_first).decode([low, high]) == :measurement(F64(n))
  expect integer(:uint32, :low_first).decode([low, high]) == :measurement(F64(u32.wrap(n)))
}

test "a count of tenths is the same double as the decimal that a person would write" (n: i16) {
  written = "{n}e-1".to_float() else panic("this is a number")
  tenths = integer(:int16, scale: Scale { divisor: 10 })
  expect tenths.decode([u16.wrap(n)]) == :measurement(written)
}

test "the offset is added before the division" {
  tenths_of_kelvin = Scale { multiplier: 10, offset: -27_315, divisor: 100 }
  expect integer(:uint16, scale: tenths_of_kelvin).decode([2948]) == :measurement(21.65)
  expect Format.float(Float { scale: tenths_of_kelvin }).decode([0x4538, 0x4000])
    == :measurement(21.65)
}

test "every kind of number gets the whole scale, in either word order" {
  scale = Scale { multiplier: -3, offset: 7, divisor: 4 }
  expect integer(:uint16, scale: scale).decode([0xfffe]) == :measurement(-49_148.75)
  expect integer(:int16, each(Order.all), scale).decode([0xfffe]) == :measurement(3.25)

  (order, words) = each((Order.high_first, [u16(0xc000), 2]), (Order.low_first, [u16(2), 0xc000]))
  expect integer(:uint32, order, scale).decode(words) == :measurement(-2_415_919_103.75)
  expect integer(:int32, order, scale).decode(words) == :measurement(805_306_368.25)

  // The words hold -(2 + 2^-21).
  expect Format.float(Float { word_order: order, scale }).decode(words)
    == :measurement(3.25 + 0.75 / 2_097_152.0)
}

test "floats, in either word order" {
  expect float().decode([0x41ac, 0x0000]) == :measurement(21.5)
  expect float(:low_first).decode([0x0000, 0xc1ac]) == :measurement(-21.5)
}

test "the largest float stays finite under the largest scale" {
  scale = Scale { multiplier: Int.max_value(), offset: Int.max_value() }
  expect Format.float(Float { scale }).decode([0x7f7f, 0xffff]) is :measurement(n) and n.is_finite()
}

test "a missing-value code matches whether it's written signed or unsigned" {
  short = integer(each(:uint16, :int16), missing: [7, each(0x8000, -32_768)])
  expect short.decode([0x8000]) == :absent
  expect short.decode([0x8001]) is :measurement(_)
  expect integer(:uint32, missing: [-1]).decode([0xffff, 0xffff]) == :absent
}

test "a code is compared before scaling, and after the words are put in order" {
  tenths = integer(:int16, scale: Scale { divisor: 10 }, missing: [-999])
  expect tenths.decode([u16.wrap(-999)]) == :absent
  expect tenths.decode([u16.wrap(-9990)]) == :measurement(-999.0)

  swapped = integer(:int32, :low_first, missing: [0x8000_0000])
  expect swapped.decode([0x0000, 0x8000]) == :absent
  expect swapped.decode([0x8000, 0x0000]) == :measurement(32_768.0)
}

test "a float is absent if it's listed, a NaN or an infinity" {
  expect float(missing: [-999.9]).decode([0xc479, 0xf99a]) == :absent
  expect float(missing: [-0.0]).decode([0x8000, 0]) == :absent
  expect float(missing: [-0.0]).decode([0, 0]) == :measurement(0.0)
  for high in [0x7f80, 0xff80, 0x7fc0, 0xffff] { expect float().decode([u16(high), 0]) == :absent }
}

test "a flag is its own bit and no other" {
  for bit in 0..16 {
    flag = Format.flag(Flag { bit })
    expect flag.decode([u16(1 << bit)]) == :flag(true)
    expect flag.decode([~u16(1 << bit)]) == :flag(false)
    expect flag.decode([0xffff]) == :flag(true)
  }
}

test "an absent module's status word raises no flags" {
  expect Format.flag(Flag { bit: 3, missing: [0xffff] }).decode([0xffff]) == :absent
}

test "text" {
  expect decode_text([0x4865, 0x6e73]) == :text("Hens")
  expect decode_text([0x6548, 0x736e], :low_first) == :text("Hens")
  expect decode_text([0x2041, 0x2042, 0x2020]) == :text(" A B")
  expect decode_text([0x4120, 0x00ff, 0x4242]) == :text("A")
  expect decode_text([0x41c2, 0xb043]) == :text("A°C")
  expect decode_text([0, 0]) == :text("")
  expect decode_text([0x2020, 0x2020]) == :text("")
  expect decode_text([0x4109, 0x0a20]) == :text("A\t\n")
  expect decode_text([0x0041, 0x4242], :low_first) == :text("A")
  expect decode_text([0x41c2]) == :garbled
  expect decode_text([0xffff, 0xffff]) == :garbled
}

test "flaws" {
  expect integer(:int16, scale: Scale { multiplier: 0 }).flaw() == :bad_scale
  expect Format.float(Float { scale: Scale { divisor: 0 } }).flaw() == :bad_scale
  expect integer(:int16, missing: [-0x8000, 0xffff]).flaw() is none
  expect integer(:int16, missing: [0x1_0000]).flaw() == :bad_missing_code
  expect integer(:int32, missing: [-0x8000_0001]).flaw() == :bad_missing_code
  expect Format.flag(Flag { bit: 0, missing: [-0x8001] }).flaw() == :bad_missing_code
  expect Format.flag(Flag { bit: each(-1, 16) }).flaw() == :bad_bit
  expect Format.text(Characters { registers: 0 }).flaw() == :bad_text_size
}

fn encoded(format: Format, number: F64) -> List<u16> {
  format.encode(number) else panic("the registers can hold {number}")
}

test "an integer is encoded up to the ends of its registers, and never wraps" {
  (encoding, lowest, highest) = each(
    (Encoding.uint16, 0.0, 65_535.0),
    (Encoding.int16, -32_768.0, 32_767.0),
    (Encoding.uint32, 0.0, 4_294_967_295.0),
    (Encoding.int32, -2_147_483_648.0, 2_147_483_647.0),
  )
  format = integer(encoding, each(Order.all))
  expect format.decode(encoded(format, lowest - 0.49)) == :measurement(lowest)
  expect format.decode(encoded(format, highest + 0.49)) == :measurement(highest)
  for number in [lowest - 0.5, highest + 0.5, 1e19, -1e300, F64.infinity(), F64.nan()] {
    expect format.encode(number) is none
  }
}

test "an integer's halves round away from zero, and nothing less does" {
  expect encoded(integer(:int16), 2.5) == [3]
  expect encoded(integer(:int16), -2.5) == [0xfffd]
  expect encoded(integer(:int16), each(0.49999999999999994, -0.49999999999999994, -0.0)) == [0]
}

test "any 32-bit integer is encoded in either word order" (n: i32) {
  (high, low) = (u16.wrap(n >> 16), u16.wrap(n))
  expect encoded(integer(:int32), F64(n)) == [high, low]
  expect encoded(integer(:int32, :low_first), F64(n)) == [low, high]
  expect encoded(integer(:uint32, :low_first), F64(u32.wrap(n))) == [low, high]
}

test "a polled value is encoded as the register that it came from, whatever the scale" (
  word: u16,
  multiplier: i16,
  offset: i32,
  divisor: i16,
) {
  if multiplier == 0 or divisor == 0 { return }
  format = integer(each(:uint16, :int16), scale: Scale { multiplier, offset, divisor })
  expect format.decode([word]) is :measurement(number) and encoded(format, number) == [word]
}

test "a float gets the whole scale, and is rounded to the nearest single" {
  tenths_of_kelvin = Scale { multiplier: 10, offset: -27_315, divisor: 100 }
  expect encoded(:float(Float { scale: tenths_of_kelvin }), 21.65) == [0x4538, 0x4000]
  expect encoded(float(:low_first), 25.1) == [0xcccd, 0x41c8]
  expect encoded(float(), 16_777_217.0) == [0x4b80, 0]
  expect encoded(float(), 16_777_219.0) == [0x4b80, 2]
  expect encoded(float(), 1e-60) == [0, 0]
}

test "a float that would round to an infinity can't be encoded" {
  expect encoded(float(), 3.4028235e38) == [0x7f7f, 0xffff]
  expect float().encode(each(3.4028236e38, -1e39, F64.infinity(), F64.nan())) is none
  expect Format.float(Float { scale: Scale { divisor: 10 } }).encode(each(1e38, 1e308)) is none
}
