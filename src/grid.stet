// Regular times, and the columns of a chart that hold them.
import ./axis { Axis, View }
import ./rate { Tick }

pub type Step = Tick where it >= 1

// The times that are a whole number of steps before or after the origin.
pub data Grid { step: Step, origin: Tick }

pub spec fn Grid.has(self, tick: Int) -> Bool { (tick - @origin) % @step == 0 }

// Returns whether each of a view's columns holds one of the grid's times that has passed.
pub fn Grid.notches(self, axis: Axis, view: View, now: Tick) -> List<Bool> {
  claim result.size == view.to - view.from
  claim every offset, is_notched in result {
    is_notched == any tick in 0..now { @has(tick) and axis.holds(view.from + offset, tick, now) }
  }

  List.filled_by(view.size(), offset => {
    (from, to) = axis.ticks_at(view, offset, now)
    @first_from(from) < min(to, now)
  })
}

// Returns the first of the grid's times that's no earlier than this tick.
fn Grid.first_from(self, tick: Int) -> Int {
  claim result >= tick and @has(result)
  claim every earlier in tick..result { not @has(earlier) }

  tick + (@origin - tick).floor_mod(@step)
}

// A notch agrees with the time axis and the trigger's mark: a column holds a time just if that
// hasn't scrolled off, and the mark for it would be there.
pub proof fn notches_match_the_mark(axis: Axis, view: View, now: Tick, tick: Tick, offset: Size) {
  claim if axis.ends(view, now) returns (from, _) and axis.place_of(view, tick, now) returns place {
    axis.holds(view.from + offset, tick, now) == (tick >= from and place == offset)
  }
}
