// The command line of `scope`, which plots a running robot controller's variables.
import cli
import io
import system
import terminal
import ./axis { Axis }
import ./capture { Request }
import ./chart { Height }
import ./condition
import ./debug_port { Allowance, DebugPort, Link }
import ./grid { Step }
import ./live
import ./plan
import ./probe { Probe }
import ./rate { Tick }
import ./report
import ./sampler { Sampler }
import ./scope { Scope }
import ./trigger { Hold }
import ./warnings { judged_ticks }
import ./watch_list { Variable }

// The port is used nowhere but in the one function that's proved to keep to its allowance.
claim never uses DebugPort.transfer except [Sampler.tick]

// Plots a simulated robot controller's variables through its slow debug port. A watch list has a
// line for each variable: NAME ADDRESS TYPE HERTZ, and for one that lies in more than one 32-bit
// word, its update counter's address.
data Options {
  words: Allowance = 12,  // how many words the port carries in each 1 ms tick
  setup: Size = 2,        // how many of those it takes to start a burst
  command: Command,
} where setup < words, "--words has to be more than --setup"

type Command =
  | map                                     // print the controller's variables as a watch list
  | plan(watch_list: cli.FileOrDash)        // show how the variables would be read
  | plot(watch_list: cli.FileOrDash, Plot)  // watch the variables, and chart them

data Plot {
  live: Bool,          // run in real time, and draw the charts as they grow
  length: Length?,     // how long to watch: 3s, or 60s with --trigger, or with --live until q
  seed: u64 = 1,       // picks the controller's noise
  window: Length?,     // how much of the end to chart: all, or 3s with --live, 1s with --trigger
  width: Width = 64,   // how many characters wide each chart is
  height: Height = 4,  // how many lines high
  grid: Length?,       // notch the line under each chart at the multiples of this time
  trigger: Text?,      // wait until a variable comes to meet a condition, such as 'current>4400'
  hold: Hold?,         // for how many of its periods in a row it has to meet it (1 by default)
  after: Length?,      // how long to go on after the trigger: half the window by default
}
  where trigger is not none or hold is none, "--hold needs --trigger",
    trigger is not none or after is none, "--after needs --trigger"

const default_length = 3s
const trigger_length = 60s
const trigger_window = 1s
const longest = 87_600h

type Width = Int where 1 <= it <= 10_000, "has to be from 1 to 10000"

type Length = Duration
  where 1ms <= it <= longest and it.micros() % 1000 == 0,
    "has to be whole milliseconds, from 1ms to ten years"

Options is cli.Cli { command as "COMMAND" }
Plot is cli.Cli { length as "--for TIME", trigger as "--trigger CONDITION" }

type Failure =
  | unreadable(io.Error)
  | bad_line(watch_list.BadLine)
  | no_variables
  | bad_condition
  | unknown_name(Text)
  | repeated_name(Text)
  | no_terminal
  | no_keys
  | broken_terminal(system.FsError)

fn load(file: cli.FileOrDash) -> List<Variable> {
  bytes = io.reader_or_stdin(file.path()).read_all() catch e { fail Failure.unreadable(e) }
  variables = watch_list.parse(bytes.utf8_lossy().trim_prefix("\u{feff}")) catch e {
    fail Failure.bad_line(e)
  }

  if variables.is_empty() { fail Failure.no_variables }
  variables
}

fn ticks_in(length: Length) -> Tick { Tick(length.ms()) }

// Returns the longest that the run may last, and its window.
fn Plot.times(self) -> (Length, Length) {
  usual = if @trigger is none { default_length } else { trigger_length }
  length = @length else if @live { longest } else { usual }
  if @trigger is not none { return (length, @window else trigger_window) }
  (length, @window else if @live { min(length, default_length) } else { length })
}

fn Plot.request(self, variables: [Variable], window: Tick) -> Request? {
  wanted = condition.parse(try @trigger) else fail Failure.bad_condition
  name = wanted.name
  index = variables.find_where(each => each.name == name) else fail Failure.unknown_name(name)
  if variables.count(each => each.name == name) > 1 { fail Failure.repeated_name(name) }
  Request {
    index,
    threshold: wanted.threshold(variables[index].kind),
    hold: @hold else 1,
    after: @after.map(after => ticks_in(after)) else window.ceil_div(2),
  }
}

// What to print, and the exit code if that succeeds.
type Outcome { output: Text, exit_code: u8 = 0 }

fn show_plan(variables: [Variable], link: Link) -> Outcome {
  planned = plan.plan(variables, link)
  found = warnings.for_plan(planned, variables, link, judged_ticks)
  Outcome { output: report.plan_table(planned, link, found) }
}

fn watch(variables: [Variable], link: Link, plot: Plot) -> Outcome {
  (length, window) = plot.times()
  axis = Axis { window: ticks_in(window), columns: plot.width * chart.dots_across }
  step = plot.grid.map(time => Step(ticks_in(time)))
  var scope = Scope.new(variables, link, axis, plot.request(variables, axis.window))
  with DebugPort = Probe.new(link, plot.seed) {
    if plot.live {
      watch_live(edit scope, ticks_in(length), plot.height, step)
    } else {
      scope.run_until(ticks_in(length))
    }
  }

  never_fired = scope.capture is some(capture) and capture.time() is none
  Outcome {
    output: report.summary(scope, plot.height, step),
    exit_code: if never_fired { 1 } else { 0 },
  }
}

fn watch_live(edit scope: Scope, end: Tick, height: Height, step: Step?) {
  received = live.show(edit scope, end, height, step) catch e {
    fail match e {
      terminal.NoTerminal(_) => Failure.no_terminal
      // After a list that's read from `-`, the terminal has become the input.
      system.FsError(:invalid) if not Terminal.is_terminal(:input) => Failure.no_keys
      system.FsError(reason) => Failure.broken_terminal(reason)
    }
  }

  if received is some(signal) { Signals.exit_with_signal(signal) }
}

fn run(options: Options) -> Outcome {
  link = Link { allowance: options.words, setup: options.setup }
  match options.command {
    :map => Outcome { output: report.memory_map() }
    :plan(file) => show_plan(load(file), link)
    :plot(file, plot) => watch(load(file), link, plot)
  }
}

fn main() -> u8 {
  options = cli.read<Options>("scope", prints_help: false) catch e {
    if e.reason is not :help { return cli.report(e) }
    return print(Outcome { output: e.help.map(line => "{line}\n").join("") })
  }

  outcome = run(options) catch failure {
    return match failure {
      :unreadable(e) => io.report(2, "scope: {e}")
      :bad_line(line) => io.report(2, "scope: line {line.number}: {line.problem.message}")
      :no_variables => io.report(2, "scope: the watch list has no variables")
      :bad_condition => io.report(
        2,
        "scope: --trigger: expected a name, one of > >= < <= = !=, and a decimal level",
      )
      :unknown_name(name) => io.report(2, "scope: --trigger: {name} isn't in the watch list")
      :repeated_name(name) =>
        io.report(2, "scope: --trigger: {name} is in the watch list more than once")
      :no_terminal => io.report(2, "scope: --live needs a terminal")
      :no_keys => io.report(2, "scope: --live needs a terminal for its keys")
      :broken_terminal(reason) => io.report(2, "scope: can't use the terminal: {reason}")
    }
  }

  print(outcome)
}

// Returns the exit code.
fn print(outcome: Outcome) -> u8 {
  io.with_stdout(add => add(outcome.output)) catch e {
    return io.report(3, "scope: the output is incomplete: {e}")
  }

  outcome.exit_code
}
