// The few of a variable's samples that a trigger may yet ask for.
import ./rate { Rate, Tick, every_tick, period_at }
import ./trigger { Sample }

pub type History { pub readonly rate: Rate, pub readonly samples: List<Sample> = [] }

// Whether two ticks are in the same period.
pub spec fn share_period(rate: Rate, a: Tick, b: Tick) -> Bool {
  a * rate / every_tick == b * rate / every_tick
}

// Whether the sample is from a period that hadn't ended by `tick`, or that holds `spared`.
pub spec fn is_needed(sample: Sample, rate: Rate, tick: Tick, spared: Tick?) -> Bool {
  sample.tick * rate / every_tick >= tick * rate / every_tick
    or (spared is some(time) and share_period(rate, sample.tick, time))
}

pub fn History.new(rate: Rate) -> History { History { rate } }

pub fn History.add(edit self, sample: Sample) { @samples.push(sample) }

// Forgets the samples of the periods that ended before `tick`, but for the one that holds `spared`.
pub fn History.forget_before(edit self, tick: Tick, spared: Tick?) {
  claim @rate == old @rate
  claim every sample: Sample {
    @samples.has(sample) == ((old @samples).has(sample) and is_needed(sample, @rate, tick, spared))
  }

  rate = @rate
  @samples.retain(sample => {
    period = period_at(rate, sample.tick)
    period >= period_at(rate, tick) or (spared is some(time) and period == period_at(rate, time))
  })
}

// Returns the sample from the period that holds this tick.
pub fn History.at(self, tick: Tick) -> Sample? {
  @samples.first_where(sample => period_at(@rate, sample.tick) == period_at(@rate, tick))
}
