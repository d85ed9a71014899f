// Waits for a trigger, and keeps what each variable was at its time.
import ./condition { Threshold }
import ./history { History, is_needed, share_period }
import ./rate { Rate, Tick, every_tick, period_end }
import ./sampler { Reading }
import ./trigger { Hold, Sample, Trigger }
import ./watch_list { Variable }

// What to wait for, of the variable at `index` in the watch list, and how long to go on after it.
pub data Request { index: Size, threshold: Threshold, hold: Hold, after: Tick }

// What became of one of a variable's periods.
pub type Finding = kept(Sample) | missed | not_yet

// Whether this is what the readings say of a variable's period that holds `time`.
pub spec fn Finding.is_right(
  self,
  readings: [Reading],
  index: Int,
  rate: Rate,
  time: Tick,
  now: Tick,
) -> Bool {
  if self is :kept(sample) {
    return is_kept(readings, index, sample) and share_period(rate, sample.tick, time)
  }

  has_ended = now * rate / every_tick > time * rate / every_tick
  (self is :missed) == has_ended and every sample: Sample {
    not (is_kept(readings, index, sample) and share_period(rate, sample.tick, time))
  }
}

pub type Capture {
  pub readonly request: Request,
  pub readonly trigger: Trigger,
  histories: List<History>,                             // in the watch list's order
  readings: ProofOnly<List<Reading>> = proof_only([]),  // all that it has recorded
  earliest: ProofOnly<Tick> = proof_only(0),            // no reading to come is dated before this
}
  // The trigger has been given its own variable's kept samples, and no others.
  claim @trigger.samples == samples_of(@readings, @request.index)
  claim @trigger.hold == @request.hold and identical(@trigger.threshold, @request.threshold)
  // A history has only its own variable's samples, and all of those that may be asked for.
  claim every index, history in @histories {
    every sample: Sample {
      if history.samples.has(sample) {
        is_kept(@readings, index, sample)
      } else {
        not (is_kept(@readings, index, sample)
          and is_needed(sample, history.rate, @earliest, @trigger.row?.start))
      }
    }
  }

spec fn samples_of(readings: [Reading], index: Int) -> [Sample] {
  readings
    .filter(reading => reading.index == index)
    .filter_map(reading => reading.level.map(level => Sample { tick: reading.tick, level }))
}

spec fn is_kept(readings: [Reading], index: Int, sample: Sample) -> Bool {
  any reading in readings {
    reading.index == index and reading.tick == sample.tick and reading.level == sample.level
  }
}

// Whether it has each variable's own rate, has recorded just these readings, and can still take one
// that's dated by `earliest`.
pub spec fn Capture.is_current(
  self,
  variables: [Variable],
  readings: [Reading],
  earliest: Tick,
) -> Bool {
  @readings == readings
    and @earliest <= earliest
    and variables.get(@request.index)?.rate == @trigger.rate
    and @histories.size == variables.size
    and every index, history in @histories { history.rate == variables[index].rate }
}

pub fn Capture.new(variables: [Variable], request: Request) -> Capture {
  claim result.is_current(variables, [], 0) and identical(result.request, request)

  rate = variables[request.index].rate
  Capture {
    request,
    trigger: Trigger.new(request.threshold, rate, request.hold),
    histories: variables.map(variable => History.new(variable.rate)),
  }
}

// Returns the trigger's time, once it has fired.
pub fn Capture.time(self) -> Tick? { @trigger.fired()?.start }

pub fn Capture.is_over(self, now: Tick) -> Bool {
  @time() is some(time) and now >= time + @request.after
}

// Takes the next reading. Neither it nor any that's still to come may be dated before `earliest`.
pub fn Capture.record(edit self, reading: Reading, earliest: Tick) {
  proved require @earliest <= earliest <= reading.tick
  claim @readings == old @readings + [reading] and @earliest == earliest
  claim identical(@request, old @request) and @trigger.rate == old @trigger.rate
  claim @histories.size == old @histories.size
  claim every index, history in @histories { history.rate == (old @histories)[index].rate }

  @readings = proof_only(@readings + [reading])
  @earliest = proof_only(earliest)
  sample = Sample { tick: reading.tick, level: reading.level else return }
  if reading.index == @request.index { @trigger.add(sample) }

  // The trigger's time is the start of its row, or of one that's still to come. The latest sample
  // isn't enough for that, since a read that's split over ticks hands over its values together.
  edit history = @histories[reading.index]
  history.forget_before(earliest, @trigger.row?.start)
  history.add(sample)
}

// Returns what a variable had in its period that holds the trigger's time, once that has fired.
pub fn Capture.finding(self, index: Size, now: Tick) -> Finding? {
  claim (result is none) == (@time() is none)

  claim if result is some(finding) and @time() is some(time) {
    finding.is_right(@readings, index, @histories[index].rate, time, now)
  }

  (history, time) = (@histories[index], try @time())
  if history.at(time) is some(sample) { return :kept(sample) }
  if period_end(history.rate, time) <= now { :missed } else { :not_yet }
}
