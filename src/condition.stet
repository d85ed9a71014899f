// A trigger's condition, such as `current>4400`, and which values meet it.
import ./value { Kind, Level }

type Order = below | equal | above | unordered

table Sign   | symbol: Str {
  at_least   | ">="
  at_most    | "<="
  other_than | "!="
  more_than  | ">"
  less_than  | "<"
  exactly    | "="
}

table accepts(sign: Sign, order: Order) -> Bool {
  :less_than or :at_most or :other_than  | :below => true
  :exactly or :at_most or :at_least      | :equal => true
  :more_than or :at_least or :other_than | :above => true
  _                                      | _      => false
}

// The level is kept as its digits, since how it's rounded depends on the variable's type.
type Numeral { is_negative: Bool, whole: Text, fraction: Text }

pub type Condition { pub readonly name: Text, sign: Sign, numeral: Numeral }

const sign_ends = ascii_set("<>=")

// The last sign counts, since a name may have signs in it.
pub fn parse(text: Str) -> Condition? {
  end = 1 + try text.bytes.find_last_where(byte => sign_ends.has(byte))

  // The table has the longer signs first.
  sign = try Sign.all.first_where(sign => text[..end].ends_with(sign.symbol))
  name = text[..end].trim_suffix(sign.symbol).trim()
  if name.is_empty() { return none }
  Condition { name, sign, numeral: try parse_numeral(text[end..].trim()) }
}

fn parse_numeral(text: Str) -> Numeral? {
  (whole, places) = (text.strip_prefix("-") else text.trim_prefix("+")).cut('.')
  fraction = places else "0"
  if not is_digits(whole) or not is_digits(fraction) { return none }
  Numeral { is_negative: text.starts_with("-"), whole, fraction }
}

fn is_digits(text: Str) -> Bool {
  not text.is_empty() and text.bytes.all(byte => byte.is_digit())
}

// Returns a number of halves that compares with every 64-bit integer just as the numeral does. Any
// fraction counts as a half, and any whole part that's too large for 64 bits as 2^64.
fn Numeral.halves(self) -> i128 {
  whole = @whole.to_u64().map(number => i128(number)) else (i128(1) << 64)
  size = 2 * whole + Int(@fraction.bytes.any(digit => digit != '0'))
  if @is_negative { -size } else { size }
}

// Returns the nearest finite value of a float type. An f32 is rounded once, straight from the
// digits.
fn Numeral.nearest(self, kind: Kind) -> F64 {
  digits = "{@whole}.{@fraction}"
  size = if kind is :f32 {
    F64(digits.to_f32() else F32.max_value())
  } else {
    digits.to_float() else F64.max_value()
  }

  if @is_negative { -size } else { size }
}

type Bound = halves(i128) | float(F64)

// A condition that's ready for the values of one type.
pub type Threshold { kind: Kind, sign: Sign, bound: Bound }

pub fn Condition.threshold(self, kind: Kind) -> Threshold {
  bound: Bound = if kind.family is :float {
    :float(@numeral.nearest(kind))
  } else {
    :halves(@numeral.halves())
  }

  Threshold { kind, sign: @sign, bound }
}

pub fn Threshold.is_met_by(self, level: Level) -> Bool {
  order = match @bound {
    :halves(halves) => order_of_integers(2 * @kind.integer_of(level), halves)
    :float(bound) => order_of_floats(F64.from_ordered_bits(level), bound)
  }

  accepts(@sign, order)
}

fn order_of_integers(a: i128, b: i128) -> Order {
  if a < b { :below } else if a > b { :above } else { :equal }
}

fn order_of_floats(a: F64, b: F64) -> Order {
  if a < b { :below } else if a > b { :above } else if a == b { :equal } else { :unordered }
}
