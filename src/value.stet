// The types that a variable can have, and how their bits are compared, scaled and printed.
import printf

pub type Family = unsigned | signed | float
type Width = Int where 1 <= it <= 8

pub table Kind | bytes: Width | family: Family {
  u8           | 1            | :unsigned
  i8           | 1            | :signed
  u16          | 2            | :unsigned
  i16          | 2            | :signed
  u32          | 4            | :unsigned
  i32          | 4            | :signed
  f32          | 4            | :float
  u64          | 8            | :unsigned
  i64          | 8            | :signed
  f64          | 8            | :float
}

// A value of any kind, recoded so that a greater value has a greater level. Charts work on levels,
// which keeps 64-bit integers exact where floats would round them.
pub type Level = u64

const sign_bit: u64 = 1 << 63

// Returns the level of the value in the low bytes of `bits`. The other bytes are ignored.
pub fn Kind.level(self, bits: u64) -> Level {
  spare = 64 - 8 * @bytes
  at_top = bits <<% spare
  match @family {
    :unsigned => at_top >> spare
    :signed => u64.wrap(Int.wrap(at_top) >> spare) ^ sign_bit
    :float if @bytes == 4 => F64(F32.from_bits(u32.wrap(bits))).ordered_bits()
    :float => F64.from_bits(bits).ordered_bits()
  }
}

// Clears the bytes of `bits` that are past the value's end.
pub fn Kind.own_bytes(self, bits: u64) -> u64 { bits & (u64.max_value() >> (64 - 8 * @bytes)) }

// An infinity or a NaN has no place on a chart's scale.
pub fn Kind.is_finite(self, level: Level) -> Bool {
  @family is not :float or F64.from_ordered_bits(level).is_finite()
}

// Returns how far a finite level is from `low` to `high`, from 0 to 1. A flat line is halfway.
pub fn Kind.fraction(self, level: Level, low: Level, high: Level) -> F64 {
  require low <= level <= high

  if low == high { return 0.5 }
  if @family is not :float { return F64(level - low) / F64(high - low) }

  // Dividing by the larger end first keeps the differences from overflowing.
  bottom = F64.from_ordered_bits(low)
  top = F64.from_ordered_bits(high)
  if bottom == top { return 0.5 }  // These are the two zeros.
  unit = bottom.abs().max_ignoring_nan(top.abs())
  (F64.from_ordered_bits(level) / unit - bottom / unit) / (top / unit - bottom / unit)
}

// Returns the value that a level stands for, if the kind isn't a float.
pub fn Kind.integer_of(self, level: Level) -> i128 {
  if @family is :signed { Int.wrap(level ^ sign_bit) } else { level }
}

// Prints an integer exactly, and a float to six significant digits.
pub fn Kind.text_of(self, level: Level) -> Text {
  match @family {
    :unsigned | :signed => "{@integer_of(level)}"
    :float => printf.format_double(F64.from_ordered_bits(level), 'g', 6)
  }
}
