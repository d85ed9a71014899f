// A record of all that the port has carried, which only proofs keep. It's here to say what a true
// reading is, without a word about plans, packets or retries.
import ./rate { Tick }
import ./read { has_variable }
import ./value { Level }
import ./watch_list { Variable }

// For each word that was carried: which one was asked for, in which tick, and what came back.
pub spec data Transcript { words: List<Int>, ticks: List<Int>, values: List<u32> }

// Whether the last words that were carried had these values, in these ticks.
pub spec fn Transcript.ends_with(self, values: [u32], ticks: [Tick]) -> Bool {
  start = @words.size - values.size
  start >= 0
    and @values.size == @words.size
    and @ticks.size == @words.size
    and ticks.size == values.size
    and @values[start..] == values
    and every at, tick in ticks { @ticks[start + at] == tick }
}

// Whether a variable's own words were carried from `at` on, starting in this tick, and between
// looks at its counter at `before` and `after`. The level has to be none if those differed or were
// odd, and otherwise the one that's in those words.
pub spec fn Transcript.shows_at(
  self,
  variable: Variable,
  tick: Int,
  level: Level?,
  before: Int,
  at: Int,
  after: Int,
) -> Bool {
  if not has_variable(@words, variable, before, at, after) or after >= @values.size { return false }
  is_disturbed = @values[before] != @values[after] or @values[before] % 2 == 1
  bits = variable.bits_in(@values[at..at + variable.word_count()])
  @ticks.get(at) == tick
    and if variable.counter is not none and is_disturbed {
      level is none
    } else {
      level == variable.kind.level(bits)
    }
}

// Whether the port carried this reading of the variable, at any time.
pub spec fn Transcript.shows(self, variable: Variable, tick: Int, level: Level?) -> Bool {
  opaque

  any before in 0..@words.size {
    any at in 0..@words.size {
      any after in 0..@words.size { @shows_at(variable, tick, level, before, at, after) }
    }
  }
}
