// Counts what became of one variable's samples.
import ./rate as rates { Rate, Tick, period_at }
import ./value { Level }

pub type Tally {
  pub readonly rate: Rate,
  pub readonly kept: Size = 0,
  pub readonly discarded: Size = 0,
  pub readonly latest: Level? = none,
  pub readonly next_period: Size = 0,  // the one after the latest value's
}
  claim @kept <= @next_period

pub fn Tally.new(rate: Rate) -> Tally { Tally { rate } }

pub fn Tally.keep(edit self, period: Size, level: Level) {
  require period >= @next_period
  claim @kept == old @kept + 1

  @kept += 1
  @latest = level
  @next_period = period + 1
}

pub fn Tally.discard(edit self) {
  claim @kept == old @kept

  @discarded += 1
}

// The periods that have ended or have a value. One that's still open hasn't been missed yet.
pub fn Tally.wanted(self, now: Tick) -> Size {
  claim result >= @next_period and (result + 1) * rates.every_tick > now * @rate
  claim result == @next_period or result * rates.every_tick <= now * @rate

  max(period_at(@rate, now), @next_period)
}

pub fn Tally.missed(self, now: Tick) -> Size { @wanted(now) - @kept }

// Returns the values kept in a thousand seconds, over the periods that count as wanted. It's
// rounded down, and is none until there's one such period.
pub fn Tally.achieved(self, now: Tick) -> Size? {
  // It's never more than was asked for, and it's less whenever a sample was missed.
  claim (result is none) == (@wanted(now) == 0)
  claim if result is some(achieved) {
    achieved <= @rate and (achieved == @rate) == (@missed(now) == 0)
  }

  // It never overstates the values that were kept, and is within a thousandth of a hertz of them.
  claim if result is some(achieved) {
    achieved * @wanted(now) <= @kept * @rate < (achieved + 1) * @wanted(now)
  }

  if @wanted(now) == 0 { return none }
  @rate * @kept / @wanted(now)
}
