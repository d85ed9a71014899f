// Decides when one variable's kept samples fire a trigger. It stores none but the last that didn't
// meet the condition, so its size doesn't depend on the wait or the hold.
import ./condition { Threshold }
import ./rate { Rate, Tick, period_at }
import ./value { Level }

pub type Hold = Int where it >= 1, "has to be at least 1"

pub data Sample { tick: Tick, level: Level }

// Samples that meet the condition, one in each of `length` periods in a row.
pub data Row {
  start: Tick,
  length: Size,
  armed_by: Sample,  // the last earlier sample that didn't meet the condition
  missed: Size,      // how many periods were missed between that and `start`
}

pub type Trigger {
  pub readonly threshold: Threshold,
  pub readonly rate: Rate,
  pub readonly hold: Hold,
  pub readonly met: Size = 0,
  pub readonly unmet: Size = 0,
  armed_by: Sample? = none,
  met_since_armed: Size = 0,
  pub readonly row: Row? = none,  // the one that fired it, or else the latest since it was armed
}

pub fn Trigger.new(threshold: Threshold, rate: Rate, hold: Hold) -> Trigger {
  Trigger { threshold, rate, hold }
}

// Returns the row that fired it, if one has.
pub fn Trigger.fired(self) -> Row? {
  row = try @row
  if row.length == @hold { row } else { none }
}

// Takes the next sample, which has to be from a later period. It's ignored once the trigger has
// fired.
pub fn Trigger.add(edit self, sample: Sample) {
  if @fired() is not none { return }
  if not @threshold.is_met_by(sample.level) {
    @unmet += 1
    @armed_by = sample
    @met_since_armed = 0
    @row = none
    return
  }

  @met += 1
  armed_by = @armed_by else return
  period = period_at(@rate, sample.tick)
  if edit @row is some(row) and period == period_at(@rate, row.start) + row.length {
    row.length += 1
  } else {
    between = period - period_at(@rate, armed_by.tick) - 1
    @row = Row { start: sample.tick, length: 1, armed_by, missed: Size(between - @met_since_armed) }
  }

  @met_since_armed += 1
}
