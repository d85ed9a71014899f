// These tests compare the printed warnings with what a plain model makes of the printed table.
import ./axis { Axis }
import ./crowds { SmallSetup, Wishes }
import ./debug_port { DebugPort }
import ./plan
import ./probe { Probe }
import ./report
import ./scope { Scope }

// A row of the plan's table: its rate, the size of each burst, and its variables.
type Row { millihertz: Int, bursts: List<Int>, names: List<Text> }

fn row_of(line: Str) -> Row {
  fields = line.words().list()
  Row {
    millihertz: rate.parse(fields[0]) else panic("a row begins with its rate"),
    bursts: fields.filter_map(field => field.cut('+').1?.to_int()),
    names: fields.filter(field => field.starts_with("v")).map(name => Text(name)),
  }
}

fn Row.cost(self, setup: Int) -> Int { @bursts.sum(size => setup + size) }

// Tries every cut: after each word of each burst, and before the first.
fn Row.fits_in_two(self, room: Int, setup: Int) -> Bool {
  for cut in 0..=@bursts.sum() {
    var first = 0, second = 0, left = cut
    for size in @bursts {
      taken = min(size, left)
      if taken > 0 { first += setup + taken }
      if taken < size { second += setup + size - taken }
      left -= taken
    }

    if first <= room and second <= room { return true }
  }

  false
}

// The warnings that should follow these rows. `checked` has the variables that have a counter.
fn warnings_for(rows: [Row], checked: [Text], link: Link) -> List<Text> {
  var needed = 0, again = 0, warnings = List<Text>()
  for row in rows {
    needed += row.millihertz * row.cost(link.setup)
    if row.names.any(name => checked.has(name)) { again += row.millihertz * row.cost(link.setup) }
  }

  if needed > 1_000_000 * link.allowance {
    warnings.push("That's too many, so samples will be missed.")
  } else if needed > 1_000_000 * (link.allowance - link.setup) {
    warnings.push("That leaves little room, so samples may be missed.")
  } else if needed + again > 1_000_000 * (link.allowance - link.setup) {
    warnings.push(
      "That leaves little room to read discarded values again, so samples may be missed."
    )
  }

  faster = rows.filter(row => row.millihertz >= 500_000)
  room = link.allowance - faster.sum(row => row.cost(link.setup))
  long = rows.filter(row => row.millihertz < 500_000 and not row.fits_in_two(room, link.setup))
  if not faster.is_empty() and not long.is_empty() {
    names = long.flat_map(row => row.names).join(" ")
    warnings.push("Too long to go between the faster reads, so samples may be missed: {names}")
  }

  warnings
}

// Whether a run on the real controller misses a sample.
fn has_miss(variables: [Variable], link: Link, length: Tick) -> Bool {
  var scope = Scope.new(variables, link, Axis { window: 1, columns: 2 })
  with DebugPort = Probe.new(link, 1) { scope.run_until(length) }
  scope.channels.any(channel => channel.tally.missed(length) > 0)
}

type Judged = Int where 1 <= it <= 300

test "the plan's warnings are those that its own table calls for, or else that a run does" (
  wishes: Wishes,
  setup: SmallSetup,
  judged: Judged,
) {
  variables = crowds.variables_for(wishes)
  checked = variables.filter(variable => variable.counter is not none).map(each => each.name)
  for payload in 1..=40 {
    link = Link { allowance: payload + setup, setup }
    planned = plan.plan(variables, link)
    printed = report.plan_table(planned, link, for_plan(planned, variables, link, judged))
    lines = printed.lines()
    rows = lines[1..planned.size + 1].map(line => row_of(line))
    var warnings = warnings_for(rows, checked, link)

    // The controller never writes to these variables' words, so none of them is discarded.
    if warnings.is_empty() and has_miss(variables, link, judged) {
      warnings.push("Some reads don't fit in their own periods, so samples may be missed.")
    }

    expect lines[planned.size + 3..].map(line => Text(line)) == warnings
  }
}
