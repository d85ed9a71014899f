// These tests compare a triggered run with a model that keeps every reading, and searches them.
import random
import ./axis { Axis }
import ./crowds { SmallAllowance, SmallSetup, Wishes }
import ./debug_port { Allowance, Burst, DebugPort, Link }
import ./recording { period_of, record }
import ./scope { Scope }
import ./report

// Every byte of its memory has the same even number, which changes at random between words. So
// values often cross a level, and are often discarded.
type Flicker { rng: random.Rng, byte: u32 = 0 }

Flicker is DebugPort {
  fn transfer(edit self, bursts: [Burst], edit words: List<u32>) {
    for _ in 0..bursts.sum(burst => burst.count) {
      if @rng.below(8) == 0 { @byte = u32(2 * @rng.below(3)) }
      words.push(@byte * 0x0101_0101)
    }
  }
}

const ticks = 200

// A kept sample, with its period, the tick in which its read ended, and how it's printed.
type Kept { index: Int, period: Int, tick: Int, arrival: Int, is_zero: Bool, text: Text }

fn all_kept(variables: [Variable], link: Link, seed: u64) -> List<Kept> {
  recorded = with DebugPort = Flicker { rng: random.new(seed) } { record(variables, link, ticks) }
  var kept = List<Kept>()
  for at, Reading { index, tick, level, .. } in recorded.readings {
    (variable, arrival) = (variables[index], recorded.arrivals[at])
    value = variable.kind.text_of(level else continue)
    (period, text) = (period_of(variable, tick), "{value} at {Duration.from_ms(tick)}")
    kept.push(Kept { index, period, tick, arrival, is_zero: value == "0", text })
  }

  kept
}

// How long a run lasts, its trigger's time, and the lines that end its summary.
type Ending { now: Tick, time: Int?, lines: List<Text> }

// The condition is that the variable is above 0.
fn ending_for(variables: [Variable], kept: [Kept], request: Request) -> Ending {
  (variable, own) = (variables[request.index], kept.filter(each => each.index == request.index))
  for at, first in own {
    zero = own[..at].last_where(each => each.is_zero) else continue
    row = own.filter(each => 0 <= each.period - first.period < request.hold and not each.is_zero)
    if row.size < request.hold { continue }

    now = Tick(min(max(first.tick + request.after, row[row.size - 1].arrival + 1), ticks))
    missed = List
      .filled_by(first.period - zero.period, offset => zero.period + offset)
      .count(period => not own.any(each => each.period == period))
    time = Duration.from_ms(first.tick)
    heading = "Triggered at {time}. {variable.name} was {zero.text}, with {missed} missed between."
    values = List.filled_by(variables.size, index => {
      arrived = kept.filter(each => each.index == index and each.arrival < now)
      line_for(variables[index], arrived, first.tick, now)
    })

    return Ending { now, time: first.tick, lines: [heading] + values }
  }

  zeros = own.count(each => each.is_zero)
  ended = period_of(variable, ticks)
  missed = ended - own.count(each => each.period < ended)
  counts = "{own.size - zeros} met it, {zeros} didn't, {missed} missed"
  Ending { now: ticks, time: none, lines: ["No trigger. Samples of {variable.name}: {counts}."] }
}

fn line_for(variable: Variable, own: [Kept], time: Int, now: Int) -> Text {
  period = period_of(variable, time)
  if own.first_where(each => each.period == period) is some(sample) {
    return "{variable.name} = {sample.text}"
  }

  "{variable.name} {if period_of(variable, now) == period { "not yet" } else { "missed" }}"
}

// The line that has a ^ under the character whose two columns hold the trigger's time, if one does.
fn marker_for(ending: Ending, axis: Axis) -> Text? {
  time = try ending.time
  leftmost = max((ending.now * axis.columns).ceil_div(axis.window) - axis.columns, 0)
  for cell in 0..axis.columns / 2 {
    from = leftmost + 2 * cell
    if from * axis.window <= time * axis.columns < (from + 2) * axis.window {
      return " {" ".repeat(cell)}^"
    }
  }

  none
}

// A summary's lines with a grid, which has a notch wherever a ^ for one of its times would be.
fn with_grid(lines: [Text], ending: Ending, axis: Axis, step: Int) -> List<Text> {
  origin = ending.time else 0
  places = List
    .filled_by(ending.now, tick => tick)
    .filter(tick => (tick - origin) % step == 0)
    .filter_map(tick => marker_for(Ending { ..ending, time: tick }, axis)?.find('^'))
  var changed = List<Text>()
  for line in lines {
    var notched = ""
    for at, char in line.char_list() {
      is_notched = line.starts_with("└") and places.has(at) and char is '─' | '·'
      notched.push_char(if is_notched { '┴' } else { char })
    }

    changed.push(notched)
    if line == report.legend {
      changed.push("┴ every {step}ms, counted from {Duration.from_ms(origin)}")
    }
  }

  changed
}

fn request_for(variables: [Variable], index: Size, hold: Hold, after: Tick) -> Request {
  above_zero = condition.parse("v>0") else panic("it's well formed")
  Request { index, threshold: above_zero.threshold(variables[index].kind), hold, after }
}

// The live screen runs the scope in pieces, and so does this.
fn run_for(length: Tick, take scope: Scope, seed: u64) -> Scope {
  with DebugPort = Flicker { rng: random.new(seed) } {
    scope.run_until(length / 3)
    scope.run_until(length)
  }

  scope
}

fn check(variables: [Variable], link: Link, axis: Axis, after: Tick, seed: u64) {
  kept = all_kept(variables, link, seed)
  for index in 0..variables.size {
    for hold in [1, 2, 5] {
      request = request_for(variables, index, Hold(hold), after)
      ending = ending_for(variables, kept, request)
      triggered = run_for(ticks, Scope.new(variables, link, axis, request), seed)
      plain = run_for(ending.now, Scope.new(variables, link, axis), seed)
      var lines = report.summary(plain, 1).lines().map(line => Text(line))
      if marker_for(ending, axis) is some(marker) { lines.insert(3 * variables.size, marker) }

      // The trigger's lines follow the count of words, ahead of any about torn values.
      end = 1 + (lines.find_where(line => line.starts_with("In ")) else panic("it has that count"))
      expected = lines[..end] + [""] + ending.lines + lines[end..]
      expect report.summary(triggered, 1) == "{expected.join("\n")}\n"

      step = Tick(1 + seed % 23)
      gridded = with_grid(expected, ending, axis, step)
      expect report.summary(triggered, 1, step) == "{gridded.join("\n")}\n"

      // It stores only a few samples of each variable, however long the wait or the hold.
      expect triggered.capture?.histories.all(history => history.samples.size <= 4) == true
    }
  }
}

type Span = Int where 1 <= it <= 60

test "a triggered run prints what a plain one does, and then what its readings call for" (
  wishes: Wishes,
  payload: SmallAllowance,
  setup: SmallSetup,
  window: Span,
  after: Span,
  seed: u64,
) {
  variables = crowds.variables_for(wishes)
  check(variables, crowds.link_for(payload, setup), Axis { window, columns: 14 }, after, seed)
}

test "values are from their own periods when reads are merged, split over ticks and made again" {
  variables = watch_list.parse("""
    a  8   u8   1000
    b  4   u8   500
    c  12  u8   100
    d  64  u32  1000  60
    e  56  u32  300   60
    f  96  u64  700   92
    """)
  link = Link { allowance: Allowance(each(3..12)), setup: 1 }
  for seed in 0..10 {
    check(variables, link, Axis { window: 20, columns: 14 }, Tick(1 + seed % 3), u64(seed))
  }
}

// The read that has e at 129 ms ends in a later tick, and hands over d's next sample first.
test "a sample is found for the trigger's time even if its variable already has a later one" {
  variables = watch_list.parse("""
    a  1  f64  1000  0
    b  1  f64  1000  4
    c  0  f64  700   0
    d  4  u8   100
    e  0  u8   70
    f  1  f64  50    4
    g  4  f32  1000  8
    """)
  check(variables, Link { allowance: 5, setup: 0 }, Axis { window: 1, columns: 14 }, 1, 2)
}
