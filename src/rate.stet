// Time as the debug port counts it, and the periods that a rate cuts it into.
//
// A variable is owed one sample in each period. Periods are numbered from 0, and are as even as
// whole ticks allow, so a rate such as 300 Hz doesn't drift.

pub const ticks_per_second = 1000

// A count of ticks since the start. The limit is over a century, and keeps the products in range.
pub type Tick = Int where 0 <= it <= 1 << 42

// Samples per thousand seconds. The fastest is one in each tick.
pub type Rate = Int where 1 <= it <= every_tick

pub const one_hertz = 1000
pub const every_tick = ticks_per_second * one_hertz

// Returns the period that a tick is in, which is also how many periods ended before that tick.
pub fn period_at(rate: Rate, tick: Tick) -> Size {
  claim result * every_tick <= tick * rate < (result + 1) * every_tick

  tick * rate / every_tick
}

// Returns a period's first tick.
pub fn period_start(rate: Rate, period: Size) -> Tick { Tick((period * every_tick).ceil_div(rate)) }

// Returns the first tick after the period that this one is in.
pub fn period_end(rate: Rate, tick: Tick) -> Tick {
  claim result > tick
  claim period_at(rate, result) == period_at(rate, tick) + 1

  period_start(rate, period_at(rate, tick) + 1)
}

// Reads a rate in hertz, with up to three decimal places.
pub fn parse(text: Str) -> Rate? {
  (whole, fraction) = text.cut('.')
  places = fraction else "0"
  if whole.is_empty() or not 1 <= places.size <= 3 { return none }
  Rate.of(try "{whole}{places.pad_end(3, '0')}".parse_digits(10))
}

// Writes thousandths of a hertz in hertz, with no trailing zeros.
pub fn hertz_text(millihertz: Size) -> Text {
  var text = "{millihertz / one_hertz}.{(millihertz % one_hertz).zero_pad(3)}"
  while text.ends_with("0") { _ = text.pop() }
  text.trim_suffix(".")
}
