// How a reading is stored in its registers, and how to turn those registers into its value and
// back.

must not panic

pub type Format = integer(Integer) | float(Float) | flag(Flag) | text(Characters)

pub data Integer {
  encoding: Encoding,
  word_order: Order = :high_first,
  scale: Scale = Scale {},
  // The codes that mean that the sensor is absent, before scaling and with the words in order. Each
  // may be written signed or unsigned, so 0x8000 and -32768 are the same 16-bit code.
  missing: List<Int> = [],
}

pub table Encoding | registers: Size | patterns: Size | is_signed: Bool {
  uint16           | 1               | 0x1_0000       | false
  int16            | 1               | 0x1_0000       | true
  uint32           | 2               | 0x1_0000_0000  | false
  int32            | 2               | 0x1_0000_0000  | true
}

// An IEEE 754 single, in two registers.
pub data Float {
  word_order: Order = :high_first,
  scale: Scale = Scale {},
  // The numbers that mean that the sensor is absent, before scaling. They're compared bit for bit.
  // NaNs and infinities always mean that, and needn't be listed.
  missing: List<F32> = [],
}

// One bit of a register.
pub data Flag {
  // From 0, the least significant, to 15.
  bit: Int,
  // The values of the whole register that mean that the sensor is absent, signed or unsigned.
  missing: List<Int> = [],
}

// ASCII or UTF-8, two bytes to a register. It ends at the first zero byte, if it has one, and
// spaces at its end are padding.
pub data Characters { registers: Int, byte_order: Order = :high_first }

// Which half of a 32-bit number, or of a register of text, comes first.
pub type Order = high_first | low_first

// A measurement is (raw * multiplier + offset) / divisor, in doubles. These are whole numbers so
// that 217 tenths is the double 21.7, which 217 * 0.1 isn't. For an integer reading, only the
// division rounds, unless one of these numbers, the product or the sum is beyond 2^53.
pub data Scale { multiplier: Int = 1, offset: Int = 0, divisor: Int = 1 }

pub type Value =
  | absent  // The device sent a missing-value code.
  | measurement(F64)
  | flag(Bool)
  | text(Text)
  | garbled  // The registers of a text aren't valid UTF-8.

pub fn Format.registers(self) -> Int {
  // The claims about requests rely on this to say how far a value reaches.
  claim if self is :integer(integer) {
    result == if integer.encoding is :uint16 | :int16 { 1 } else { 2 }
  }

  claim if self is :float(_) { result == 2 }
  claim if self is :flag(_) { result == 1 }
  claim if self is :text(characters) { result == characters.registers }

  match self {
    :integer(integer) => integer.encoding.registers
    :float(_) => 2
    :flag(_) => 1
    :text(characters) => characters.registers
  }
}

// A mistake in a format.
pub type Flaw = bad_scale | bad_missing_code | bad_bit | bad_text_size

pub fn Format.flaw(self) -> Flaw? {
  claim (result is none) == @is_sound()
  claim if result is some(flaw) { @has_flaw(flaw) }

  match self {
    :integer(integer) => {
      if not integer.scale.is_usable() { return :bad_scale }
      if not all_fit(integer.missing, integer.encoding.patterns) { return :bad_missing_code }
    }
    :float(float) => if not float.scale.is_usable() { return :bad_scale }
    :flag(flag) => {
      if not 0 <= flag.bit <= 15 { return :bad_bit }
      if not all_fit(flag.missing, 0x1_0000) { return :bad_missing_code }
    }
    :text(characters) => if characters.registers < 1 { return :bad_text_size }
  }

  none
}

// A C caller who leaves the scale out gets zeros, which would make every measurement 0 or a NaN.
fn Scale.is_usable(self) -> Bool { @multiplier != 0 and @divisor != 0 }

// A code that the registers can't hold is a slip in the map, and the real code would get through.
fn all_fit(codes: [Int], patterns: Size) -> Bool {
  codes.all(code => -patterns / 2 <= code < patterns)
}

pub spec fn Format.is_sound(self) -> Bool {
  match self {
    :integer(integer) => {
      integer.scale.multiplier != 0
        and integer.scale.divisor != 0
        and every code in integer.missing {
          if integer.encoding is :uint16 | :int16 {
            -0x8000 <= code <= 0xffff
          } else {
            -0x8000_0000 <= code <= 0xffff_ffff
          }
        }
    }
    :float(float) => float.scale.multiplier != 0 and float.scale.divisor != 0
    :flag(flag) => 0 <= flag.bit <= 15 and every code in flag.missing { -0x8000 <= code <= 0xffff }
    :text(characters) => characters.registers >= 1
  }
}

// Whether this flaw is really one of the format's.
pub spec fn Format.has_flaw(self, flaw: Flaw) -> Bool {
  match (self, flaw) {
    (:integer(Integer { scale, .. }) | :float(Float { scale, .. }), :bad_scale) => {
      scale.multiplier == 0 or scale.divisor == 0
    }
    (:integer(integer), :bad_missing_code) => any code in integer.missing {
      if integer.encoding is :uint16 | :int16 {
        not -0x8000 <= code <= 0xffff
      } else {
        not -0x8000_0000 <= code <= 0xffff_ffff
      }
    }
    (:flag(flag), :bad_missing_code) => any code in flag.missing { not -0x8000 <= code <= 0xffff }
    (:flag(flag), :bad_bit) => not 0 <= flag.bit <= 15
    (:text(characters), :bad_text_size) => characters.registers < 1
    else => false
  }
}

pub fn Format.decode(self, words: [u16]) -> Value {
  proved require @is_sound() and words.size == @registers()
  claim (result is :absent) == @says_absent(words)
  claim @says_absent(words) or @says(words, result)

  // One NaN or infinity would spoil every total and average that it went into.
  claim if result is :measurement(number) { number.is_finite() }

  match self {
    :integer(integer) => integer.decode(words)
    :float(float) => float.decode(words)
    :flag(flag) => flag.decode(words[0])
    :text(characters) => characters.decode(words)
  }
}

fn Integer.decode(self, words: [u16]) -> Value {
  proved require words.size == @encoding.registers

  bits = if words.size == 1 { Int(words[0]) } else { Int(join(words[0], words[1], @word_order)) }
  patterns = @encoding.patterns
  if is_listed(@missing, bits, patterns) { return :absent }

  raw = if @encoding.is_signed and bits >= patterns / 2 { bits - patterns } else { bits }
  :measurement(@scale.apply(F64(raw)))
}

fn Float.decode(self, words: [u16]) -> Value {
  proved require words.size == 2

  bits = join(words[0], words[1], @word_order)

  // The exponent is all ones in a NaN or an infinity.
  if (bits >> 23) & 0xff == 0xff or @missing.any(code => code.bits() == bits) { return :absent }
  :measurement(@scale.apply(F64(F32.from_bits(bits))))
}

fn Flag.decode(self, word: u16) -> Value {
  proved require 0 <= @bit <= 15

  if is_listed(@missing, word, 0x1_0000) { return :absent }
  :flag((word >> @bit) & 1 == 1)
}

fn Characters.decode(self, words: [u16]) -> Value {
  claim spells(words, @byte_order, result)

  var bytes = List<u8>()
  for at, word in words {
    invariant bytes == bytes_of(words[..at], @byte_order)

    match @byte_order {
      :high_first => bytes.put_be16(word)
      :low_first => bytes.put_le16(word)
    }
  }

  text = bytes[..bytes.find_or_end(0)].trim_end_chars(" ").utf8() else return :garbled
  :text(text)
}

fn join(first: u16, second: u16, order: Order) -> u32 {
  match order {
    :high_first => u32(first) * 0x1_0000 + second
    :low_first => u32(second) * 0x1_0000 + first
  }
}

fn is_listed(codes: [Int], bits: Size, patterns: Size) -> Bool {
  codes.any(code => code == bits or code == bits - patterns)
}

fn Scale.apply(self, raw: F64) -> F64 {
  claim if @divisor != 0 and raw.abs() <= 1e39 { result.is_finite() }

  // Nothing here exceeds about 1e58, and dividing by a whole number can't make it larger.
  proof converts_in_range(@multiplier)
  proof converts_in_range(@offset)
  prove @divisor == 0 or F64(@divisor) >= 1.0 or F64(@divisor) <= -1.0
  (raw * F64(@multiplier) + F64(@offset)) / F64(@divisor)
}

// Returns the registers that come nearest to this measurement, or none if it's beyond what they can
// hold. They may be a missing-value code.
pub fn Format.encode(self, number: F64) -> List<u16>? {
  // A flag doesn't have a register to itself, so it's switched instead.
  proved require self is not :flag(_)
  claim (result is not none) == @can_hold(number)
  claim if result is some(words) { @stores(words, number) }
  claim if result is some(words) { @says_absent(words) == @rounds_to_code(number) }

  match self {
    :integer(integer) => integer.encode(number)
    :float(float) => float.encode(number)
    :flag(_) | :text(_) => none
  }
}

fn Integer.encode(self, number: F64) -> List<u16>? {
  patterns = @encoding.patterns
  lowest = if @encoding.is_signed { -patterns / 2 } else { 0 }
  raw = try @scale.undo(number).round().to_int(lowest, lowest + patterns - 1)

  bits = if raw < 0 { raw + patterns } else { raw }
  if @encoding.registers == 1 { [u16(bits)] } else { split(u32(bits), @word_order) }
}

fn Float.encode(self, number: F64) -> List<u16>? {
  raw = F32(@scale.undo(number))
  if not raw.is_finite() { return none }
  split(raw.bits(), @word_order)
}

fn split(bits: u32, order: Order) -> List<u16> {
  (high, low) = (u16(bits / 0x1_0000), u16(bits % 0x1_0000))
  match order {
    :high_first => [high, low]
    :low_first => [low, high]
  }
}

fn Scale.undo(self, number: F64) -> F64 {
  (number * F64(@divisor) - F64(@offset)) / F64(@multiplier)
}

// Whether the registers hold a code which means that the sensor is absent.
pub spec fn Format.says_absent(self, words: [u16]) -> Bool {
  if words.size != @registers() { return false }
  match self {
    :integer(integer) => {
      if integer.encoding is :uint16 | :int16 {
        any code in integer.missing { code.floor_mod(0x1_0000) == words[0] }
      } else {
        any code in integer.missing {
          code.floor_mod(0x1_0000_0000) == long_word(words[0], words[1], integer.word_order)
        }
      }
    }
    :float(float) => {
      bits = long_word(words[0], words[1], float.word_order)
      bits % 0x8000_0000 >= 0x7f80_0000 or any code in float.missing { code.bits() == bits }
    }
    :flag(flag) => any code in flag.missing { code.floor_mod(0x1_0000) == words[0] }
    :text(_) => false
  }
}

// Whether the registers stand for this value, given that they don't hold a missing-value code.
pub spec fn Format.says(self, words: [u16], value: Value) -> Bool {
  if not @is_sound() or words.size != @registers() { return false }
  match self {
    :integer(integer) => is_scaled(value, F64(whole_number(integer, words)), integer.scale)
    :float(float) => {
      single = F32.from_bits(u32(long_word(words[0], words[1], float.word_order)))
      is_scaled(value, F64(single), float.scale)
    }
    :flag(flag) => value is :flag(is_set) and is_set == (words[0] / (1 << flag.bit) % 2 == 1)
    :text(characters) => spells(words, characters.byte_order, value)
  }
}

// Whether the registers can hold the number, once it's unscaled and rounded.
pub spec fn Format.can_hold(self, number: F64) -> Bool {
  match self {
    :integer(integer) => nearest_whole(number, integer.scale) is some(raw)
      and match integer.encoding {
        :uint16 => 0 <= raw <= 0xffff
        :int16 => -0x8000 <= raw <= 0x7fff
        :uint32 => 0 <= raw <= 0xffff_ffff
        :int32 => -0x8000_0000 <= raw <= 0x7fff_ffff
      }
    :float(float) => nearest_single(number, float.scale).is_finite()
    :flag(_) => number == 0.0 or number == 1.0
    :text(_) => false
  }
}

// Whether these registers hold the number, unscaled and rounded.
pub spec fn Format.stores(self, words: [u16], number: F64) -> Bool {
  if words.size != @registers() { return false }
  match self {
    :integer(integer) => {
      nearest_whole(number, integer.scale) is some(raw) and raw == whole_number(integer, words)
    }
    :float(float) => {
      long_word(words[0], words[1], float.word_order) == nearest_single(number, float.scale).bits()
    }
    :flag(_) | :text(_) => false
  }
}

pub spec fn Format.rounds_to_code(self, number: F64) -> Bool {
  match self {
    :integer(integer) => nearest_whole(number, integer.scale) is some(raw)
      and any code in integer.missing {
        if integer.encoding is :uint16 | :int16 {
          code.floor_mod(0x1_0000) == raw.floor_mod(0x1_0000)
        } else {
          code.floor_mod(0x1_0000_0000) == raw.floor_mod(0x1_0000_0000)
        }
      }
    :float(float) => any code in float.missing {
      code.bits() == nearest_single(number, float.scale).bits()
    }
    :flag(_) | :text(_) => false
  }
}

// Whether it's an integer whose value would be outside these limits, once the number is rounded.
pub spec fn Format.rounds_outside(self, number: F64, lowest: F64, highest: F64) -> Bool {
  self is :integer(Integer { scale, .. })
    and nearest_whole(number, scale) is some(raw)
    and not lowest
      <= (F64(raw) * F64(scale.multiplier) + F64(scale.offset)) / F64(scale.divisor)
      <= highest
}

// Whether it's a float that can hold both numbers, and holds them as the same bits.
pub spec fn Format.is_same_float(self, one: F64, other: F64) -> Bool {
  self is :float(Float { scale, .. })
    and nearest_single(one, scale).is_finite()
    and nearest_single(one, scale).bits() == nearest_single(other, scale).bits()
}

spec fn nearest_whole(number: F64, scale: Scale) -> Int? {
  unscaled(number, scale).round().to_int()
}

spec fn nearest_single(number: F64, scale: Scale) -> F32 { F32(unscaled(number, scale)) }

spec fn unscaled(number: F64, scale: Scale) -> F64 {
  (number * F64(scale.divisor) - F64(scale.offset)) / F64(scale.multiplier)
}

spec fn is_scaled(value: Value, raw: F64, scale: Scale) -> Bool {
  value is :measurement(number)
    and identical(number, (raw * F64(scale.multiplier) + F64(scale.offset)) / F64(scale.divisor))
}

// In two's complement, the top bit counts as negative.
spec fn whole_number(integer: Integer, words: [u16]) -> Int {
  first = Int(words.first() else 0)
  long = long_word(first, words.last() else 0, integer.word_order)
  match integer.encoding {
    :uint16 => first
    :int16 => first % 0x8000 - first / 0x8000 * 0x8000
    :uint32 => long
    :int32 => long % 0x8000_0000 - long / 0x8000_0000 * 0x8000_0000
  }
}

spec fn spells(words: [u16], order: Order, value: Value) -> Bool {
  bytes = without_end_spaces(before_zero(bytes_of(words, order)))
  if is_utf8(bytes) { value is :text(text) and text.bytes == bytes } else { value is :garbled }
}

spec fn bytes_of(words: [u16], order: Order) -> [u8] {
  last = words.last() else return []
  (high, low) = (u8(last / 256), u8(last % 256))
  bytes_of(words[..words.size - 1], order)
    + if order is :high_first { [high, low] } else { [low, high] }
}

spec fn before_zero(bytes: [u8]) -> [u8] { bytes[..bytes.find(0) else bytes.size] }

spec fn without_end_spaces(bytes: [u8]) -> [u8] {
  claim result == bytes.trim_end_chars(" ")

  if bytes.last() == ' ' { without_end_spaces(bytes[..bytes.size - 1]) } else { bytes }
}

spec fn long_word(first: Int, second: Int, order: Order) -> Int {
  if order is :high_first { first * 65_536 + second } else { first + second * 65_536 }
}

proof fn converts_in_range(n: Int) {
  require -0x8000_0000_0000_0000 <= n <= 0x7fff_ffff_ffff_ffff
  claim -1e19 <= F64(n) <= 1e19

  // The prover only takes a range from limits that are narrower than Int's own.
  prove if -0x7fff_ffff_ffff_ffff <= n <= 0x7fff_ffff_ffff_fffe { -1e19 <= F64(n) <= 1e19 }
}
