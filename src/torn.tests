// These tests are about the summary's last line, which names the variables that may be torn.
import random
import ./axis { Axis }
import ./crowds { Pace, SmallAllowance, SmallSetup, Wishes }
import ./debug_port { Burst, DebugPort, Link }
import ./probe { Probe }
import ./recording { record }
import ./report
import ./scope { Scope }
import ./symbols { Task }
import ./value { Kind }
import ./watch_list { Variable }

const warning = "Changed while its counter didn't, so it may be torn:"
const ticks = 200

// A controller that has one image of its memory for each tick.
type Film { images: List<List<u8>>, tick: Size = 0 }

Film is DebugPort {
  fn transfer(edit self, bursts: [Burst], edit words: List<u32>) {
    for burst in bursts {
      for word in burst.first..burst.first + burst.count {
        words.push(@images[@tick].load_le32(4 * word))
      }
    }

    @tick += 1
  }
}

// Each read ends in the tick that it starts in, so it sees only one image.
const wide_link = Link { allowance: 1000, setup: 2 }

fn scope_for(variables: [Variable], link: Link) -> Scope {
  Scope.new(variables, link, Axis { window: 1, columns: 2 })
}

// What the summary has after the count of words carried.
fn ending_of(scope: Scope) -> Text {
  report.summary(scope, 1).cut_text("words that it allows.\n").1 else panic("it has that count")
}

fn ending_after(variables: [Variable], film: Film) -> Text {
  var scope = scope_for(variables, wide_link)
  with DebugPort = copy film { scope.run_until(Size(film.images.size)) }
  ending_of(scope)
}

// Whether the rule names a variable, whose samples were kept from these images.
fn is_named(variable: Variable, images: [List<u8>]) -> Bool {
  (from, to) = (variable.address, variable.address + variable.kind.bytes)
  counter = 4 * (variable.counter else return false)
  from / 4 != (to - 1) / 4 and any at in 1..images.size {
    images[at - 1][from..to] != images[at][from..to]
      and images[at - 1][counter..counter + 4] == images[at][counter..counter + 4]
  }
}

type Percent = Int where 1 <= it <= 100

test "the summary names just the wide values whose bytes changed under the same count" (
  wishes: Wishes,
  odds: Percent,
  seed: u64,
) {
  variables = crowds.variables_for(wishes)
  var rng = random.new(seed), image = List.filled(80, u8(0)), film = Film { images: [] }
  for _ in 0..ticks {
    if rng.below(100) < odds { image[rng.below(image.size)] = u8(rng.below(256)) }
    film.images.push(image)
  }

  recorded = with DebugPort = copy film { record(variables, wide_link, ticks) }
  var names = List<Text>()
  for index, variable in variables {
    if is_named(variable, recorded.kept_of(index).map(reading => film.images[reading.tick])) {
      names.push(variable.name)
    }
  }

  expect ending_after(variables, film)
    == if names.is_empty() { "" } else { "\n{warning} {names.join(" ")}\n" }
}

test "it's the bytes that count, even if both are a NaN or a zero" {
  (before, after) = each((0x7f80_0001, 0x7fc0_0001), (0, 0x8000_0000))
  images = [before, after].map(bits => concat([[0; 6], u32(bits).le_bytes(), [0; 2]]))
  expect ending_after(watch_list.parse("a 6 f32 1000 0"), Film { images }) == "\n{warning} a\n"
}

test "a value that's discarded between two samples doesn't hide a change" {
  images = [(2, 7), (3, 8), (2, 9)].map(((count, value)) => concat([
    u32(count).le_bytes(),
    u64(value).le_bytes(),
  ]))
  expect ending_after(watch_list.parse("a 4 u64 1000 0"), Film { images }) == "\n{warning} a\n"
}

// Any bytes that one of the controller's tasks publishes, with that task's counter.
type Excerpt { task: Task, offset: u8, kind: Kind, pace: Pace }
type Excerpts = List<Excerpt> where 1 <= it.size <= 5

fn Excerpt.variable(self) -> Variable {
  address = @task.block + 4 + @offset % (4 * @task.words - @kind.bytes + 1)
  Variable { name: "v", address, kind: @kind, rate: @pace.rate, counter: @task.block / 4 }
}

test "a variable whose counter is the right one is never called torn" (
  excerpts: Excerpts,
  payload: SmallAllowance,
  setup: SmallSetup,
  seed: u64,
) {
  link = crowds.link_for(payload, setup)
  var scope = scope_for(excerpts.map(excerpt => excerpt.variable()), link)
  with DebugPort = Probe.new(link, seed) { scope.run_until(1000) }
  expect ending_of(scope) == ""
}
