// The text that the commands print.
import unicode
import ./capture { Capture, Finding }
import ./chart { Height }
import ./debug_port { Link }
import ./grid { Grid, Step }
import ./line { Line, Piece }
import ./load
import ./memory { Word, address_text, word_bytes }
import ./rate { Tick, hertz_text, ticks_per_second }
import ./read as reads { Read }
import ./scope { Channel, Scope }
import ./symbols { Symbol }
import ./tally { Tally }
import ./trigger { Sample }
import ./value { Kind }
import ./warnings { Warning }

// Lists the controller's variables as a watch list, for the user to cut down.
pub fn memory_map() -> Text {
  var rows: List<List<Text>> = [["# name", "address", "type", "hertz", "counter"]]
  for symbol in Symbol.all {
    counter = if symbol.kind.bytes > word_bytes { address_text(symbol.task.block) } else { "" }
    for index in 0..symbol.count {
      name = if symbol.count == 1 { "{symbol.name}" } else { "{symbol.name}[{index}]" }
      address = address_text(symbol.address(index))
      rows.push([name, address, symbol.kind.name, "50", counter, "# {symbol.meaning}"])
    }
  }

  unicode.format_table(rows, [])
}

// Shows the reads, what they need of the port, and the warnings.
pub fn plan_table(planned: [Read], link: Link, warnings: [Warning]) -> Text {
  var rows: List<List<Text>> = [["Hz", "words", "bursts", "variables"]]
  for read in planned {
    rows.push([
      hertz_text(read.rate),
      "{reads.cost(read.words, link.setup)}",
      bursts_text(read.words),
      read.members.map(member => member.variable.name).join(" "),
    ])
  }

  needed = load.needed(planned, link)
  capacity = link.allowance * ticks_per_second
  var text = unicode.format_table(rows, [:right, :right])
  text.add("\nThe reads need {hertz_text(needed)} of the port's {capacity} words a second.\n")
  for warning in warnings { text.add("{warning_text(warning)}\n") }
  text
}

fn warning_text(warning: Warning) -> Text {
  match warning {
    :overloaded => "That's too many, so samples will be missed."
    :crowded => "That leaves little room, so samples may be missed."
    :crowded_by_retries =>
      "That leaves little room to read discarded values again, so samples may be missed."
    :too_long(names) =>
      "Too long to go between the faster reads, so samples may be missed: {names.join(" ")}"
    :misses_periods => "Some reads don't fit in their own periods, so samples may be missed."
  }
}

// Shows each burst as its address and its number of words, as in 0x1000+3.
fn bursts_text(words: [Word]) -> Text {
  var bursts = List<Text>(), start = 0
  for at, word in words {
    if words.get(at + 1) == word + 1 { continue }
    bursts.push("{address_text(words[start] * word_bytes)}+{at + 1 - start}")
    start = at + 1
  }

  bursts.join(" ")
}

// Returns each variable's title and chart, any mark for the trigger's time, and then the time axis
// that they share. Charts are narrowed to fit in `room` characters, and a scale that doesn't fit
// beside its chart is added to the title.
pub fn charts(scope: Scope, height: Height, step: Step?, room: Size? = none) -> List<Line> {
  now = scope.now()
  axis = scope.axis
  view = room.map(characters => chart.view_for(axis, now, characters)) else axis.whole()
  notches = grid_for(scope, step)?.notches(axis, view, now) else List.filled(view.size(), false)
  var lines = List<Line>()
  for channel in scope.channels {
    all_marks = channel.strip.columns(now)
    (marks, kind) = (all_marks[view.from..view.to], channel.variable.kind)
    drawn = chart.draw(marks, notches, kind, height)
    var title = title_of(channel, now)
    is_cut = room is some(characters) and not drawn.all(line => line.fits_in(characters))
    if is_cut and chart.scale_text(marks, kind) is some(scale) {
      title.pieces.push(:whole("  scale {scale}"))
    }

    lines.push(title)
    lines.append(drawn)
  }

  if scope.capture?.time() is some(time) and axis.place_of(view, time, now) is some(offset) {
    // The chart's frame takes the first character.
    lines.push(Line { pieces: [:cuttable(" ".repeat(1 + offset / chart.dots_across) + "^")] })
  }

  (start, end) = axis.ends(view, now)
  (from, to) = (time_text(start), time_text(end))
  width = view.size() / chart.dots_across + chart.frame_width
  gap = max(width - from.size - to.size, 1)
  lines.push(Line { pieces: [:whole(from), :whole(" ".repeat(gap) + to)] })
  lines
}

// Times are counted from the trigger's once it has fired, and until then from the start.
fn grid_for(scope: Scope, step: Step?) -> Grid? {
  Grid { step: try step, origin: scope.capture?.time() else 0 }
}

pub fn time_text(tick: Tick) -> Text { "{Duration.from_ms(tick)}" }

fn title_of(channel: Channel, now: Tick) -> Line {
  (variable, tally) = (channel.variable, channel.tally)
  has_number = variable.name.bytes.any(byte => byte.is_digit())
  name: Piece = if has_number { :whole(variable.name) } else { :cuttable(variable.name) }
  latest = tally.latest.map(level => variable.kind.text_of(level)) else "?"
  rates = "{achieved_text(tally, now)} of {hertz_text(tally.rate)} Hz"
  Line { pieces: [name, :whole(" = {latest}"), :whole("  ({rates})")] }
}

pub const legend = "Under each chart: ─ all kept, a gap if any were missed, ! not finite, · not yet"

fn achieved_text(tally: Tally, now: Tick) -> Text {
  tally.achieved(now).map(achieved => hertz_text(achieved)) else "-"
}

// All that there is to say when the watching has ended.
pub fn summary(scope: Scope, height: Height, step: Step? = none) -> Text {
  lines = charts(scope, height, step).map(line => line.text())
  var text = "{lines.join("\n")}\n{legend}\n"
  if grid_for(scope, step) is some(grid) {
    text.add("┴ every {time_text(grid.step)}, counted from {time_text(grid.origin)}\n")
  }

  text.add("\n{rates_table(scope)}")
  if scope.capture is some(capture) { text.add("\n{trigger_text(scope, capture)}") }

  torn = scope.channels.filter(each => each.witness.may_be_torn).map(each => each.variable.name)
  if not torn.is_empty() {
    text.add("\nChanged while its counter didn't, so it may be torn: {torn.join(" ")}\n")
  }

  text
}

fn trigger_text(scope: Scope, capture: Capture) -> Text {
  (channel, trigger) = (scope.channels[capture.request.index], capture.trigger)
  (name, kind) = (channel.variable.name, channel.variable.kind)
  row = trigger.fired() else {
    missed = channel.tally.missed(scope.now())
    counts = "{trigger.met} met it, {trigger.unmet} didn't, {missed} missed"
    return "No trigger. Samples of {name}: {counts}.\n"
  }

  before = "{name} was {sample_text(row.armed_by, kind)}"
  var text = "Triggered at {time_text(row.start)}. {before}, with {row.missed} missed between.\n"
  for index, each in scope.channels {
    finding = capture.finding(index, scope.now()) else panic("the trigger has fired")
    text.add("{each.variable.name} {finding_text(finding, each.variable.kind)}\n")
  }

  text
}

fn finding_text(finding: Finding, kind: Kind) -> Text {
  match finding {
    :kept(sample) => "= {sample_text(sample, kind)}"
    :missed => "missed"
    :not_yet => "not yet"
  }
}

fn sample_text(sample: Sample, kind: Kind) -> Text {
  "{kind.text_of(sample.level)} at {time_text(sample.tick)}"
}

fn rates_table(scope: Scope) -> Text {
  now = scope.now()
  var rows: List<List<Text>> = [
    ["variable", "wanted Hz", "achieved Hz", "kept", "missed", "discarded"],
  ]
  for channel in scope.channels {
    tally = channel.tally
    rows.push([
      channel.variable.name,
      hertz_text(tally.rate),
      achieved_text(tally, now),
      "{tally.kept}",
      "{tally.missed(now)}",
      "{tally.discarded}",
    ])
  }

  table_text = unicode.format_table(rows, [:left, :right, :right, :right, :right, :right])
  allowed = scope.sampler.packet.link.allowance * now
  "{table_text}\nIn {now} ticks, the port carried {scope.sampler.words_carried} of the {allowed} words that it allows.\n"
}
