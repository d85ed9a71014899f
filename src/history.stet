// The few of a variable's samples that a trigger may yet ask for.
import ./rate { Rate, Tick, period_at }
import ./trigger { Sample }

pub type History { pub readonly rate: Rate, pub readonly samples: List<Sample> = [] }

pub fn History.new(rate: Rate) -> History { History { rate } }

pub fn History.add(edit self, sample: Sample) { @samples.push(sample) }

// Forgets the samples of the periods that ended before `tick`, but for the one that holds `spared`.
pub fn History.forget_before(edit self, tick: Tick, spared: Tick?) {
  rate = @rate
  @samples.retain(sample => {
    period = period_at(rate, sample.tick)
    period >= period_at(rate, tick) or (spared is some(time) and period == period_at(rate, time))
  })
}

// Returns the sample from the period that holds this tick.
pub fn History.at(self, tick: Tick) -> Sample? {
  @samples.first_where(sample => period_at(@rate, sample.tick) == period_at(@rate, tick))
}
