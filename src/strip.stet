// One variable's recent history, sorted into a chart's columns as it arrives. It takes memory by
// the width of the chart, however long the scope runs.
part proofs/strip

import ./axis { Axis, View }
import ./rate { Rate, Tick, every_tick, period_at, period_start }
import ./value { Level }

pub data Levels { low: Level, high: Level, last: Level } where low <= last <= high

// What's known of a column. A value that's not finite is neither one of its levels nor a miss.
pub data Mark { levels: Levels? = none, has_miss: Bool = false, has_non_finite: Bool = false }

// All that a mark can say, but for which level came last. The bounds fix its lowest and highest.
pub type Fact = miss | non_finite | at_most(Level) | at_least(Level)

pub spec fn Mark.says(self, fact: Fact) -> Bool {
  match fact {
    :miss => @has_miss
    :non_finite => @has_non_finite
    :at_most(level) => @levels is some(levels) and levels.low <= level
    :at_least(level) => @levels is some(levels) and levels.high >= level
  }
}

pub fn Mark.of_level(level: Level) -> Mark {
  // The scope's claims call this too, so they wouldn't notice a slip in it.
  claim not result.has_miss and not result.has_non_finite
  claim result.levels is some(levels) and levels.low == level == levels.high

  Mark { levels: Levels { low: level, high: level, last: level } }
}

pub fn Mark.followed_by(self, later: Mark) -> Mark {
  // A miss is never covered up by the samples beside it.
  claim result.has_miss == (@has_miss or later.has_miss)
  claim every fact: Fact { result.says(fact) == (@says(fact) or later.says(fact)) }

  var levels = later.levels else @levels
  if @levels is some(a) and later.levels is some(b) {
    levels = Levels { low: min(a.low, b.low), high: max(a.high, b.high), last: b.last }
  }

  Mark {
    levels,
    has_miss: @has_miss or later.has_miss,
    has_non_finite: @has_non_finite or later.has_non_finite,
  }
}

// A mark that's made in the columns from..to.
type Run { from: Size, to: Size, mark: Mark }

pub type Strip {
  pub readonly axis: Axis,
  pub readonly rate: Rate,
  next_period: Size = 0,
  runs: Deque<Run> = Deque(),
  pub readonly periods: ProofOnly<List<Mark>> = proof_only([]),  // each period's own mark
}
  claim @periods.size == @next_period
  // The runs say just what the periods do, in any column that can still be shown.
  claim every column: Int {
    every fact: Fact {
      if column >= @axis.column_of(@rate, @next_period - 1) - @axis.columns {
        runs_say(@runs.items(), column, fact) == periods_say(@axis, @rate, @periods, column, fact)
      }
    }
  }

// These marks, followed by a miss for each period up to `count`.
pub spec fn missed_until(periods: [Mark], count: Int) -> [Mark] {
  periods + range_list(periods.size, max(count, periods.size)).map(_ => Mark { has_miss: true })
}

// Whether any period that belongs in the column says this.
pub spec fn periods_say(axis: Axis, rate: Rate, periods: [Mark], column: Int, fact: Fact) -> Bool {
  any period, mark in periods { axis.puts(rate, period, column) and mark.says(fact) }
}

pub fn Strip.new(axis: Axis, rate: Rate) -> Strip {
  claim result.axis == axis and result.rate == rate and result.periods.is_empty()

  Strip { axis, rate }
}

// Marks a period. Those that were skipped since the last call were missed.
pub fn Strip.add(edit self, period: Size, mark: Mark) {
  require period >= @next_period
  claim @periods == missed_until(old @periods, period) + [mark]
  claim @axis == old @axis and @rate == old @rate

  (misses, run) = (@misses_before(period), @run_of(period, period, mark))
  proof columns_rise(@axis, @rate, @next_period - 1, @next_period)
  proof columns_rise(@axis, @rate, @next_period, period)

  // The new period adds its mark to its own columns, and changes no others.
  proof one_more_period(@axis, @rate, missed_until(@periods, period), mark)
  if misses is some(missed) { push(edit @runs, missed, @axis.columns) }
  push(edit @runs, run, @axis.columns)
  @next_period = period + 1
  @periods = proof_only(missed_until(@periods, period) + [mark])
}

// Returns all of the chart's columns at this time. Any that are still to come are empty.
pub fn Strip.columns(self, now: Tick) -> List<Mark> {
  proved require @periods.size <= period_at(@rate, now) + 1

  // A column has a miss just if one of its periods ended without a sample. Its lowest and highest
  // levels are those of its own periods' samples, so none is held over or made up.
  claim result.size == @axis.columns
  claim every offset, mark in result {
    every fact: Fact {
      mark.says(fact) == @shows(now, @axis.leftmost(now) + offset, fact)
    }
  }

  (start, end) = (@axis.columns_scrolled(now), @axis.next_column(now))
  var runs = @runs.map(run => run), marks = List.filled(@axis.columns, Mark {})
  if @misses_before(period_at(@rate, now)) is some(misses) { runs.push(misses) }
  prove every column in start..end {
    every fact: Fact { runs_say(runs, column, fact) == @shows(now, column, fact) }
  }

  for done, run in runs {
    invariant every offset, mark in marks {
      every fact: Fact {
        mark.says(fact) == (start + offset < end and runs_say(runs[..done], start + offset, fact))
      }
    }

    for column in max(run.from, start)..min(run.to, end) {
      marks[column - start] = marks[column - start].followed_by(run.mark)
    }
  }

  marks
}

// No miss goes unseen, however many samples share its column, if its period starts between the
// times at the ends of a view that has the present in it.
pub proof fn every_miss_is_a_gap(strip: Strip, view: View, now: Tick, period: Size) {
  require view.to >= strip.axis.columns_begun(now) - strip.axis.leftmost(now)
  require strip.periods.size <= period_at(strip.rate, now) + 1
  require (period + 1) * every_tick <= now * strip.rate
  require strip.periods.get(period)?.has_miss else true

  spec axis = strip.axis
  spec offset = axis.column_of(strip.rate, period) - axis.leftmost(now)
  spec start = (period * every_tick).ceil_div(strip.rate)
  claim if axis.ends(view, now) returns (from, to) and from <= start <= to {
    view.from <= offset < view.to
      and if strip.columns(now) returns marks { marks[offset].says(:miss) }
  }

  prove axis.column_of(strip.rate, period) < axis.columns_begun(now)
}

// Whether a column should say this, by the periods that have a mark or have ended.
pub spec fn Strip.shows(self, now: Tick, column: Int, fact: Fact) -> Bool {
  periods = missed_until(@periods, now * @rate / every_tick)
  column < @axis.columns_begun(now) and periods_say(@axis, @rate, periods, column, fact)
}

fn Strip.misses_before(self, period: Size) -> Run? {
  claim if result is some(run) { run.from == @axis.column_of(@rate, @next_period) }
  claim every column: Int {
    every fact: Fact {
      periods_say(@axis, @rate, missed_until(@periods, period), column, fact)
        == (periods_say(@axis, @rate, @periods, column, fact)
          or (result is some(run) and run.says(column, fact)))
    }
  }

  if period <= @next_period { return none }
  proof more_misses(@axis, @rate, @periods, period)
  @run_of(@next_period, period - 1, Mark { has_miss: true })
}

fn Strip.run_of(self, first: Size, last: Size, mark: Mark) -> Run {
  claim result.mark == mark and result.from == @axis.column_of(@rate, first)
  claim result.to == run_end(@axis, @rate, last)

  to = max(@first_column(last + 1), @first_column(last) + 1)
  Run { from: @first_column(first), to, mark }
}

fn Strip.first_column(self, period: Size) -> Size {
  claim result == @axis.column_of(@rate, period)

  @axis.column_at(period_start(@rate, period))
}

// Adds a run, and forgets those that are more than a chart's width before it.
fn push(edit runs: Deque<Run>, run: Run, width: Size) {
  claim every column: Int {
    every fact: Fact {
      if column >= run.from - width {
        runs_say(runs.items(), column, fact)
          == (runs_say((old runs).items(), column, fact) or run.says(column, fact))
      }
    }
  }

  if edit runs.last() is some(last) and last.from == run.from and last.to == run.to {
    last.mark = last.mark.followed_by(run.mark)
    return
  }

  while runs.first() is some(first) and first.to + width <= run.from {
    invariant every column: Int {
      every fact: Fact {
        if column >= run.from - width {
          runs_say(runs.items(), column, fact) == runs_say((old runs).items(), column, fact)
        }
      }
    }

    runs.pop_front()
  }

  runs.push_back(run)
}
