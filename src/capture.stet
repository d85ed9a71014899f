// Waits for a trigger among all of the variables' readings.
import ./condition { Threshold }
import ./rate { Tick }
import ./sampler { Reading }
import ./trigger { Hold, Sample, Trigger }
import ./watch_list { Variable }

// What to wait for, of the variable at `index` in the watch list, and how long to go on after it.
pub data Request { index: Size, threshold: Threshold, hold: Hold, after: Tick }

pub type Capture { pub readonly request: Request, pub readonly trigger: Trigger }

pub fn Capture.new(variables: [Variable], request: Request) -> Capture {
  rate = variables[request.index].rate
  Capture { request, trigger: Trigger.new(request.threshold, rate, request.hold) }
}

// Returns the trigger's time, once it has fired.
pub fn Capture.time(self) -> Tick? { @trigger.fired()?.start }

pub fn Capture.is_over(self, now: Tick) -> Bool {
  @time() is some(time) and now >= time + @request.after
}

// Takes the readings of one tick.
pub fn Capture.record(edit self, readings: [Reading]) {
  for reading in readings {
    level = reading.level else continue
    if reading.index == @request.index { @trigger.add(Sample { tick: reading.tick, level }) }
  }
}
