// Watches variables, and keeps what there is to show of each.
import ./axis { Axis }
import ./capture { Capture, Request }
import ./debug_port { Link }
import ./plan
import ./rate { Tick, every_tick, period_at }
import ./sampler { Reading, Sampler }
import ./strip { Mark, Strip, missed_until }
import ./tally { Tally }
import ./watch_list { Variable }
import ./witness { Witness }

pub type Channel {
  pub readonly variable: Variable,
  pub readonly tally: Tally,
  pub readonly strip: Strip,
  pub readonly witness: Witness,
  readings: ProofOnly<List<Reading>> = proof_only([]),  // all that it has recorded
}
  claim @tally.rate == @variable.rate and @strip.rate == @variable.rate
  // Each reading is counted once, as kept or as discarded.
  claim @tally.kept == @readings.count(reading => reading.level is not none)
  claim @tally.discarded == @readings.count(reading => reading.level is none)
  claim @tally.latest == @readings.filter(reading => reading.level is not none).last()?.level
  // Each value that's kept is its period's mark, and every other period is a miss.
  claim every reading in @readings {
    reading.level is none
      or any period, mark in @strip.periods { is_marked(reading, @variable, period, mark) }
  }
  claim every period, mark in @strip.periods {
    mark == Mark { has_miss: true }
      or any reading in @readings { is_marked(reading, @variable, period, mark) }
  }
  // The table and the chart agree.
  claim @tally.next_period == @strip.periods.size
  claim @tally.kept == @strip.periods.count(mark => not mark.has_miss)
  // The witness has seen each stamp, in order.
  claim @witness.stamps == @readings.filter_map(reading => reading.stamp)

// Whether the reading has a value, and this is its period and its mark.
spec fn is_marked(reading: Reading, variable: Variable, period: Int, mark: Mark) -> Bool {
  level = reading.level else return false
  period == reading.tick * variable.rate / every_tick
    and mark
      == if variable.kind.is_finite(level) {
        Mark.of_level(level)
      } else {
        Mark { has_non_finite: true }
      }
}

// The table's count of misses is the number of periods that the chart marks with one.
pub proof fn misses_agree(channel: Channel, now: Tick) {
  spec periods = missed_until(channel.strip.periods, now * channel.variable.rate / every_tick)
  claim channel.tally.missed(now) == periods.count(mark => mark.has_miss)
  claim channel.tally.wanted(now) == periods.size
}

pub type Scope {
  pub readonly axis: Axis,
  pub readonly sampler: Sampler,
  pub readonly channels: List<Channel>,
  pub readonly capture: Capture?,  // only if there's a trigger
}
  // Each variable has a channel, which has recorded all of its readings and no others.
  claim @channels.size == @sampler.variables.size
  claim every index, channel in @channels {
    channel.variable == @sampler.variables[index]
      and channel.has_recorded(@sampler.given, index)
      and channel.is_current(@axis, @sampler.now)
  }
  // A trigger has been told of every reading.
  claim if @capture is some(capture) {
    capture.is_current(@sampler.variables, @sampler.given, @sampler.earliest_to_come())
  }

// What's given for the trigger's time is what the sampler read in that time's own period.
pub proof fn findings_are_right(scope: Scope, index: Size) {
  require index < scope.channels.size

  spec rate = scope.channels[index].variable.rate
  claim if scope.capture is some(capture) and capture.time() is some(time) {
    if capture.finding(index, scope.now()) returns found {
      found is some(finding)
        and finding.is_right(scope.sampler.given, index, rate, time, scope.now())
    }
  }
}

spec fn Channel.has_recorded(self, readings: [Reading], index: Int) -> Bool {
  @readings == readings.filter(reading => reading.index == index)
}

// Whether it's drawn on this axis, and has no mark for a period that's still to begin.
spec fn Channel.is_current(self, axis: Axis, now: Tick) -> Bool {
  @strip.axis == axis and @strip.periods.size <= now * @variable.rate / every_tick + 1
}

pub fn Scope.new(variables: [Variable], link: Link, axis: Axis, request: Request? = none) -> Scope {
  claim result.sampler.variables == variables and result.sampler.packet.link == link

  Scope {
    axis,
    sampler: Sampler.new(plan.plan(variables, link), variables, link),
    channels: variables.map(variable => Channel {
      variable,
      tally: Tally.new(variable.rate),
      strip: Strip.new(axis, variable.rate),
      witness: Witness.new(),
    }),
    capture: request.map(asked => Capture.new(variables, asked)),
  }
}

pub fn Scope.now(self) -> Tick { @sampler.now }

// Whether a trigger has fired, and the time that was asked for after it has passed.
pub fn Scope.has_stopped(self) -> Bool { @capture is some(capture) and capture.is_over(@now()) }

pub fn Scope.run_until(edit self, end: Tick) {
  // Only a trigger ends a run early.
  claim old @sampler.now <= @sampler.now <= max(end, old @sampler.now)
  claim @sampler.now >= end or @has_stopped()
  claim (@capture is none) == (old @capture is none)
  claim @sampler.variables == old @sampler.variables
    and @sampler.packet.link == old @sampler.packet.link

  var readings = List<Reading>()
  while @sampler.now < end and not @has_stopped() {
    invariant @channels.size == @sampler.variables.size
    invariant every index, channel in @channels {
      channel.variable == @sampler.variables[index]
        and channel.has_recorded(@sampler.given, index)
        and channel.is_current(@axis, @sampler.now)
    }

    invariant if @capture is some(capture) {
      capture.is_current(@sampler.variables, @sampler.given, @sampler.earliest_to_come())
    }

    spec earlier = @sampler.given
    earliest = @sampler.earliest_to_come()
    readings.clear()
    @sampler.tick(edit readings)
    for done, reading in readings {
      invariant @channels.size == @sampler.variables.size
      invariant every index, channel in @channels {
        channel.variable == @sampler.variables[index]
          and channel.has_recorded(earlier + readings[..done], index)
          and channel.is_current(@axis, @sampler.now)
      }

      invariant if @capture is some(capture) {
        capture.is_current(@sampler.variables, earlier + readings[..done], earliest)
      }

      @channels[reading.index].record(reading)
      if edit @capture is some(capture) { capture.record(reading, earliest) }
    }
  }
}

fn Channel.record(edit self, reading: Reading) {
  claim @readings == old @readings + [reading]
  claim @variable == old @variable and @strip.axis == old @strip.axis
  claim @strip.periods.size
    <= max(old @strip.periods.size, reading.tick * @variable.rate / every_tick + 1)

  @readings = proof_only(@readings + [reading])
  if reading.stamp is some(stamp) { @witness.see(stamp) }
  level = reading.level else return @tally.discard()
  period = period_at(@variable.rate, reading.tick)
  @tally.keep(period, level)
  is_finite = @variable.kind.is_finite(level)
  @strip.add(period, if is_finite { Mark.of_level(level) } else { Mark { has_non_finite: true } })
}
