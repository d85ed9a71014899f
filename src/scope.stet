// Watches variables, and keeps what there is to show of each.
import ./debug_port { Link }
import ./rate { Tick, period_at }
import ./sampler { Reading, Sampler }
import ./strip { Axis, Mark, Strip }
import ./tally { Tally }
import ./watch_list { Variable }

pub data Channel { variable: Variable, tally: Tally, strip: Strip }

pub type Scope {
  pub readonly axis: Axis,
  pub readonly sampler: Sampler,
  pub readonly channels: List<Channel>,
}

pub fn Scope.new(variables: [Variable], link: Link, axis: Axis) -> Scope {
  Scope {
    axis,
    sampler: Sampler.new(variables, link),
    channels: variables.map(variable => Channel {
      variable,
      tally: Tally.new(variable.rate),
      strip: Strip.new(axis, variable.rate),
    }),
  }
}

pub fn Scope.now(self) -> Tick { @sampler.now }

pub fn Scope.run_until(edit self, end: Tick) {
  var readings = List<Reading>()
  while @sampler.now < end {
    readings.clear()
    @sampler.tick(edit readings)
    for reading in readings { @channels[reading.index].record(reading) }
  }
}

fn Channel.record(edit self, reading: Reading) {
  level = reading.level else return @tally.discard()
  period = period_at(@variable.rate, reading.tick)
  @tally.keep(period, level)
  is_finite = @variable.kind.is_finite(level)
  @strip.add(period, if is_finite { Mark.of_level(level) } else { Mark { has_non_finite: true } })
}
