// Runs a sampler on whichever port a test provides, and gathers its readings.
import ./debug_port { Link }
import ./plan
import ./sampler { Reading, Sampler }
import ./watch_list { Variable }

pub type Recording {
  variables: List<Variable>,
  sampler: Sampler,
  pub readonly readings: List<Reading> = [],
  pub readonly arrivals: List<Int> = [],  // the tick that each reading came out in
}

// Most tests can call `record`. This is for one that has something to do between ticks.
pub fn Recording.new(variables: [Variable], link: Link) -> Recording {
  Recording { variables, sampler: Sampler.new(plan.plan(variables, link), variables, link) }
}

pub fn Recording.tick(edit self) {
  now = @sampler.now
  @sampler.tick(edit @readings)
  @arrivals.grow_to(@readings.size, now)
}

pub fn record(variables: [Variable], link: Link, ticks: Size) -> Recording {
  var recording = Recording.new(variables, link)
  for _ in 0..ticks { recording.tick() }
  recording
}

// The readings of the variable that has this place in the watch list.
pub fn Recording.readings_of(self, index: Size) -> List<Reading> {
  @readings.filter(reading => reading.index == index)
}

pub fn Recording.kept_of(self, index: Size) -> List<Reading> {
  @readings_of(index).filter(reading => reading.level is not none)
}

// The periods in which a variable got a value.
pub fn Recording.periods_kept(self, index: Size) -> List<Int> {
  @kept_of(index).map(reading => period_of(@variables[index], reading.tick))
}

// This doesn't call the program's `period_at`, since the tests check that too.
pub fn period_of(variable: Variable, tick: Int) -> Int { tick * variable.rate / 1_000_000 }
