// Decides when one variable's kept samples fire a trigger. It stores none but the last that didn't
// meet the condition, so its size doesn't depend on the wait or the hold.
part proofs/trigger

import ./condition { Threshold }
import ./rate { Rate, Tick, every_tick, period_at }
import ./value { Level }

pub type Hold = Int where it >= 1, "has to be at least 1"

pub data Sample { tick: Tick, level: Level }

// Samples that meet the condition, one in each of `length` periods in a row.
pub data Row {
  start: Tick,
  length: Size,
  armed_by: Sample,  // the last earlier sample that didn't meet the condition
  missed: Size,      // how many periods were missed between that and `start`
}

pub type Trigger {
  pub readonly threshold: Threshold,
  pub readonly rate: Rate,
  pub readonly hold: Hold,
  pub readonly met: Size = 0,
  pub readonly unmet: Size = 0,
  armed_by: Sample? = none,
  met_since_armed: Size = 0,
  pub readonly row: Row? = none,  // the one that fired it, or else the latest since it was armed
  pub readonly samples: ProofOnly<List<Sample>> = proof_only([]),  // all that it has been given
}
  // Until it fires, it has counted every sample.
  claim @met + @unmet <= @samples.size
  claim if @fired() is none {
    @met == @samples.count(sample => @threshold.is_met_by(sample.level))
      and @met + @unmet == @samples.size
  }
  claim @knows_arming() and @knows_row()
  // No earlier row was long enough.
  claim every first in 0..@met + @unmet - @hold + 1 {
    if @has_row(first, @hold) { @fired() is not none and first == @met + @unmet - @hold }
  }

spec fn Trigger.is_met_at(self, at: Int) -> Bool {
  @samples.get(at) is some(sample) and @threshold.is_met_by(sample.level)
}

spec fn Trigger.period_of(self, at: Int) -> Int {
  (@samples.get(at)?.tick else 0) * @rate / every_tick
}

// Whether `length` samples from `first` on meet the condition, in periods in a row, and an earlier
// one doesn't.
spec fn Trigger.has_row(self, first: Int, length: Int) -> Bool {
  (any earlier in 0..first { not @is_met_at(earlier) }) and every at in first..first + length {
    @is_met_at(at) and @period_of(at) == @period_of(first) + at - first
  }
}

// It fires at the first place where its samples call for it, and nowhere else.
pub proof fn fires_at_first_row(trigger: Trigger) {
  claim if trigger.fired() is none {
    every first in 0..trigger.samples.size { not trigger.has_row(first, trigger.hold) }
  }

  spec first = trigger.met + trigger.unmet - trigger.hold
  claim if trigger.fired() is some(row) {
    trigger.has_row(first, trigger.hold)
      and trigger.samples[first].tick == row.start
      and every earlier in 0..first { not trigger.has_row(earlier, trigger.hold) }
  }

  // It names the last earlier sample that didn't meet the condition. The misses are the periods
  // between the two, less the samples between them.
  spec last = trigger.met + trigger.unmet - trigger.met_since_armed - 1
  claim if trigger.fired() is some(row) {
    last < first
      and trigger.samples[last] == row.armed_by
      and not trigger.is_met_at(last)
      and (every at in last + 1..first { trigger.is_met_at(at) })
      and row.missed == trigger.period_of(first) - trigger.period_of(last) - (first - last)
  }
}

pub fn Trigger.new(threshold: Threshold, rate: Rate, hold: Hold) -> Trigger {
  claim identical(result.threshold, threshold) and result.rate == rate and result.hold == hold
  claim result.samples.is_empty() and result.row is none

  Trigger { threshold, rate, hold }
}

// Returns the row that fired it, if one has.
pub fn Trigger.fired(self) -> Row? {
  row = try @row
  if row.length == @hold { row } else { none }
}

// Takes the next sample, which has to be from a later period. It's ignored once the trigger has
// fired.
pub fn Trigger.add(edit self, sample: Sample) {
  claim @samples == old @samples + [sample]
  claim identical(@threshold, old @threshold) and @rate == old @rate and @hold == old @hold
  claim if @row is some(row) { row.start == sample.tick or row.start == old @row?.start }

  has_fired = @fired() is not none
  @samples = proof_only(@samples + [sample])
  if has_fired { return }
  if not @threshold.is_met_by(sample.level) {
    @unmet += 1
    @armed_by = sample
    @met_since_armed = 0
    @row = none
    return
  }

  @met += 1
  armed_by = @armed_by else return
  period = period_at(@rate, sample.tick)
  if edit @row is some(row) and period == period_at(@rate, row.start) + row.length {
    row.length += 1
  } else {
    between = period - period_at(@rate, armed_by.tick) - 1
    @row = Row { start: sample.tick, length: 1, armed_by, missed: Size(between - @met_since_armed) }
  }

  @met_since_armed += 1
}
