// Which of a chart's columns holds which time, as the chart fills and then scrolls.
//
// A column is one dot wide, so a character has two. A `column` is counted from the start of the
// run, and an `offset` from the left edge of the chart. A function that takes a view counts its
// offsets from the left edge of that.
import ./rate { Rate, Tick, every_tick }

// The chart shows the last `window` ticks in `columns` columns.
pub data Axis { window: Tick, columns: Size } where window >= 1, columns >= 1

// The columns from..to of a chart, which are all that a screen has room for.
pub data View { from: Size, to: Size } where from < to

pub fn View.size(self) -> Size { @to - @from }

pub fn Axis.whole(self) -> View { View { from: 0, to: @columns } }

pub fn Axis.column_at(self, tick: Tick) -> Size { tick * @columns / @window }

// The column that a period starts in, counting from the start of the run.
pub spec fn Axis.column_of(self, rate: Rate, period: Int) -> Int {
  (period * every_tick).ceil_div(rate) * @columns / @window
}

// A period has the columns from the one that it starts in up to the next period's, and at least
// one.
pub spec fn Axis.puts(self, rate: Rate, period: Int, column: Int) -> Bool {
  column == @column_of(rate, period)
    or @column_of(rate, period) < column < @column_of(rate, period + 1)
}

// How many columns have begun.
pub spec fn Axis.columns_begun(self, now: Tick) -> Int { (now * @columns).ceil_div(@window) }

// The column that's at the chart's left edge.
pub spec fn Axis.leftmost(self, now: Tick) -> Int { max(@columns_begun(now) - @columns, 0) }

// Whether a tick begins in this column of the chart.
pub spec fn Axis.holds(self, offset: Int, tick: Int, now: Tick) -> Bool {
  (@leftmost(now) + offset) * @window <= tick * @columns < (@leftmost(now) + offset + 1) * @window
}

// Returns the first column that hasn't begun.
pub fn Axis.next_column(self, now: Tick) -> Int { (now * @columns).ceil_div(@window) }

// Returns how many columns have scrolled off the chart's left edge.
pub fn Axis.columns_scrolled(self, now: Tick) -> Int { max(@next_column(now) - @columns, 0) }

// Returns how many of the chart's columns have begun. The last of them is the present.
pub fn Axis.columns_filled(self, now: Tick) -> Size {
  claim result == @columns_begun(now) - @leftmost(now)

  @next_column(now) - @columns_scrolled(now)
}

// Returns the times at the left and right ends of a view that has the present in it.
pub fn Axis.ends(self, view: View, now: Tick) -> (Tick, Tick) {
  // The left one is the first tick that hasn't scrolled off.
  claim every tick: Int {
    (tick >= result.0) == (tick * @columns >= (@leftmost(now) + view.from) * @window)
  }

  // The right one is the first tick past the view, until the chart is full and it's the present.
  claim every tick: Int {
    (tick >= result.1) == (tick >= now and tick * @columns >= view.to * @window)
  }

  first = @columns_scrolled(now) + view.from
  (
    Tick((first * @window).ceil_div(@columns)),
    Tick(max(now, (view.to * @window).ceil_div(@columns))),
  )
}

// Returns the column of a view that holds a tick that has passed, or none if it has scrolled off.
pub fn Axis.place_of(self, view: View, tick: Tick, now: Tick) -> Size? {
  // It has a place just if it's no earlier than the time at the view's left end.
  claim if @ends(view, now) returns (from, _) { (result is not none) == (tick >= from) }
  claim if result is some(offset) { @holds(view.from + offset, tick, now) }
  claim if result is some(offset) and tick < now {
    view.from + offset < @columns_begun(now) - @leftmost(now)
  }

  Size.of(@column_at(tick) - @columns_scrolled(now) - view.from)
}

// Returns the ticks from..to that a column of a view holds. A narrow one may hold none.
pub fn Axis.ticks_at(self, view: View, offset: Size, now: Tick) -> (Int, Int) {
  claim every tick: Int {
    (result.0 <= tick < result.1) == @holds(view.from + offset, tick, now)
  }

  column = @columns_scrolled(now) + view.from + offset
  ((column * @window).ceil_div(@columns), ((column + 1) * @window).ceil_div(@columns))
}
