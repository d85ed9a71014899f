// One variable's recent history, sorted into a chart's columns as it arrives. It takes memory by
// the width of the chart, however long the scope runs.
import ./rate as rates { Rate, Tick, period_start }
import ./value { Level }

// The chart shows the last `window` ticks in `columns` columns.
pub data Axis { window: Tick, columns: Size } where window >= 1, columns >= 1

fn Axis.column_at(self, tick: Tick) -> Size { tick * @columns / @window }

pub data Levels { low: Level, high: Level, last: Level } where low <= last <= high

// What's known of a column. A value that's not finite is neither one of its levels nor a miss.
pub data Mark { levels: Levels? = none, has_miss: Bool = false, has_non_finite: Bool = false }

pub fn Mark.of_level(level: Level) -> Mark {
  Mark { levels: Levels { low: level, high: level, last: level } }
}

pub fn Mark.followed_by(self, later: Mark) -> Mark {
  // A miss is never covered up by the samples beside it.
  claim result.has_miss == (@has_miss or later.has_miss)

  var levels = later.levels else @levels
  if @levels is some(a) and later.levels is some(b) {
    levels = Levels { low: min(a.low, b.low), high: max(a.high, b.high), last: b.last }
  }

  Mark {
    levels,
    has_miss: @has_miss or later.has_miss,
    has_non_finite: @has_non_finite or later.has_non_finite,
  }
}

// A mark that's made in the columns from..to.
type Run { from: Size, to: Size, mark: Mark }

pub type Strip {
  pub readonly axis: Axis,
  rate: Rate,
  next_period: Size = 0,
  runs: Deque<Run> = Deque(),
}

pub fn Strip.new(axis: Axis, rate: Rate) -> Strip { Strip { axis, rate } }

// Marks a period. Those that were skipped since the last call were missed.
pub fn Strip.add(edit self, period: Size, mark: Mark) {
  require period >= @next_period

  if @misses_before(period) is some(misses) { @push(misses) }
  @push(@run_of(period, period, mark))
  @next_period = period + 1
}

// Returns the columns that the chart shows at this time. Any that are still to come are empty.
pub fn Strip.columns(self, now: Tick) -> List<Mark> {
  end = (now * @axis.columns).ceil_div(@axis.window)
  start = max(end - @axis.columns, 0)
  var runs = @runs.map(run => run), marks = List.filled(@axis.columns, Mark {})
  if @misses_before(rates.period_at(@rate, now)) is some(misses) { runs.push(misses) }
  for run in runs {
    for column in max(run.from, start)..min(run.to, end) {
      marks[column - start] = marks[column - start].followed_by(run.mark)
    }
  }

  marks
}

fn Strip.misses_before(self, period: Size) -> Run? {
  if period <= @next_period { return none }
  @run_of(@next_period, period - 1, Mark { has_miss: true })
}

// A period has the columns from the one that it starts in up to the next period's, and at least
// one.
fn Strip.run_of(self, first: Size, last: Size, mark: Mark) -> Run {
  to = max(@first_column(last + 1), @first_column(last) + 1)
  Run { from: @first_column(first), to, mark }
}

fn Strip.first_column(self, period: Size) -> Size { @axis.column_at(period_start(@rate, period)) }

fn Strip.push(edit self, run: Run) {
  if edit @runs.last() is some(last) and last.from == run.from and last.to == run.to {
    last.mark = last.mark.followed_by(run.mark)
    return
  }

  while @runs.first() is some(first) and first.to + @axis.columns <= run.from { @runs.pop_front() }
  @runs.push_back(run)
}
