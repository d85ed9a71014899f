// These tests watch one value of the real controller, on ports that can only just read it.
import ./crowds { Pace }
import ./debug_port { DebugPort, Link }
import ./probe { Probe }
import ./recording { Recording }
import ./symbols { Task }
import ./watch_list { Variable }

// The least time from the end of one of a task's updates to the start of the next. Its stores are
// 12 microseconds apart, and it may start 60 late.
fn quiet_micros(task: Task) -> Int { task.period_micros - 12 * (task.words + 1) - 60 }

// A slot is the time that the port takes for one word. Returns the earliest slot for a word that's
// `ahead` words on from the one in this slot: by reading on, by a new burst, or in the next tick.
fn next_slot(slot: Int, ahead: Int, link: Link) -> Int {
  next_tick = (slot / link.allowance + 1) * link.allowance
  soonest = slot + if ahead > 0 { min(ahead, link.setup + 1) } else { link.setup + 1 }
  if soonest < next_tick { soonest } else { next_tick + link.setup }
}

// The least time from one look at the counter to the next, however the port is driven.
fn quickest_micros(variable: Variable, counter: Int, link: Link) -> Int {
  var least = Int.max_value()
  for first in link.setup..link.allowance {
    var slot: Int = first, last = counter
    for word in variable.first_word()..=variable.last_word() {
      (slot, last) = (next_slot(slot, word - last, link), word)
    }

    least = min(least, next_slot(slot, counter - last, link) - first)
  }

  (1000 * least).ceil_div(link.allowance)
}

fn gets_a_sample(variable: Variable, link: Link, seed: u64) -> Bool {
  var recorded = Recording.new([variable], link)
  with DebugPort = Probe.new(link, seed) {
    for _ in 0..1000 {
      recorded.tick()
      if recorded.readings.any(reading => reading.level is not none) { return true }
    }
  }

  false
}

// Values that lie in one, two and three words, at each place in a task's block.
fn values_of(task: Task, pace: Pace) -> List<Variable> {
  var values = List<Variable>()
  for word in 1..=task.words {
    at = task.block + 4 * word
    one = Variable { name: "v", address: at, kind: :u32, rate: pace.rate, counter: task.block / 4 }
    values.push(one)
    if word + 1 <= task.words { values.push(Variable { ..one, kind: :u64 }) }
    if word + 2 <= task.words { values.push(Variable { ..one, kind: :u64, address: at + 1 }) }
  }

  values
}

type Setup = Int where 0 <= it <= 12

test "a lone variable gets samples on any port that could read it between two updates" (
  pace: Pace,
  setup: Setup,
  seed: u64,
) {
  // On the widest of these, any of the reads fits in a tick.
  for allowance in setup + 1..=3 * setup + 5 {
    link = Link { allowance, setup }
    for task in Task.all {
      for variable in values_of(task, pace) {
        if quickest_micros(variable, task.block / 4, link) <= quiet_micros(task) {
          expect gets_a_sample(variable, link, seed)
        }
      }
    }
  }
}
