// Regular times, and the columns of a chart that hold them.
import ./rate { Tick }
import ./strip { Axis }

pub type Step = Tick where it >= 1

// The times that are a whole number of steps before or after the origin.
pub data Grid { step: Step, origin: Tick }

// Returns whether each of the chart's columns holds one of the grid's times that has passed.
pub fn Grid.notches(self, axis: Axis, now: Tick) -> List<Bool> {
  List.filled_by(axis.columns, offset => {
    (from, to) = axis.ticks_at(offset, now)
    @first_from(from) < min(to, now)
  })
}

// Returns the first of the grid's times that's no earlier than this tick.
fn Grid.first_from(self, tick: Int) -> Int { tick + (@origin - tick).floor_mod(@step) }
