// Waits for a trigger, and keeps what each variable was at its time.
import ./condition { Threshold }
import ./history { History }
import ./rate { Tick, period_end }
import ./sampler { Reading }
import ./trigger { Hold, Sample, Trigger }
import ./watch_list { Variable }

// What to wait for, of the variable at `index` in the watch list, and how long to go on after it.
pub data Request { index: Size, threshold: Threshold, hold: Hold, after: Tick }

// What became of one of a variable's periods.
pub type Finding = kept(Sample) | missed | not_yet

pub type Capture {
  pub readonly request: Request,
  pub readonly trigger: Trigger,
  histories: List<History>,  // in the watch list's order
}

pub fn Capture.new(variables: [Variable], request: Request) -> Capture {
  rate = variables[request.index].rate
  Capture {
    request,
    trigger: Trigger.new(request.threshold, rate, request.hold),
    histories: variables.map(variable => History.new(variable.rate)),
  }
}

// Returns the trigger's time, once it has fired.
pub fn Capture.time(self) -> Tick? { @trigger.fired()?.start }

pub fn Capture.is_over(self, now: Tick) -> Bool {
  @time() is some(time) and now >= time + @request.after
}

// Takes the next reading. Neither it nor any that's still to come may be dated before `earliest`.
pub fn Capture.record(edit self, reading: Reading, earliest: Tick) {
  sample = Sample { tick: reading.tick, level: reading.level else return }
  if reading.index == @request.index { @trigger.add(sample) }

  // The trigger's time is the start of its row, or of one that's still to come. The latest sample
  // isn't enough for that, since a read that's split over ticks hands over its values together.
  edit history = @histories[reading.index]
  history.forget_before(earliest, @trigger.row?.start)
  history.add(sample)
}

// Returns what a variable had in its period that holds the trigger's time, once that has fired.
pub fn Capture.finding(self, index: Size, now: Tick) -> Finding? {
  (history, time) = (@histories[index], try @time())
  if history.at(time) is some(sample) { return :kept(sample) }
  if period_end(history.rate, time) <= now { :missed } else { :not_yet }
}
