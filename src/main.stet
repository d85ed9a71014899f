// The command line of `scope`, which plots a running robot controller's variables.
import cli
import io
import system
import terminal
import ./chart { Height }
import ./debug_port { Allowance, DebugPort, Link }
import ./live
import ./plan
import ./probe { Probe }
import ./rate { Tick }
import ./report
import ./sampler { Sampler }
import ./scope { Scope }
import ./strip { Axis }
import ./watch_list { Variable }

// The port is used nowhere but in the one function that's proved to keep to its allowance.
claim never uses DebugPort.transfer except [Sampler.tick]

// Plots a simulated robot controller's variables through its slow debug port. A watch list has a
// line for each variable: NAME ADDRESS TYPE HERTZ, and for one that lies in more than one 32-bit
// word, its update counter's address.
data Options {
  words: Allowance = 12,  // how many words the port carries in each 1 ms tick
  setup: Size = 2,        // how many of those it takes to start a burst
  command: Command,
} where setup < words, "--words has to be more than --setup"

type Command =
  | map                                     // print the controller's variables as a watch list
  | plan(watch_list: cli.FileOrDash)        // show how the variables would be read
  | plot(watch_list: cli.FileOrDash, Plot)  // watch the variables, and chart them

data Plot {
  live: Bool,          // run in real time, and draw the charts as they grow
  length: Length?,     // how long to watch: 3s by default, or with --live until you press q
  seed: u64 = 1,       // picks the controller's noise
  window: Length?,     // chart only this much of the end: all by default, or with --live 3s
  width: Width = 64,   // how many characters wide each chart is
  height: Height = 4,  // how many lines high
}

const default_length = 3s
const longest = 87_600h

type Width = Int where 1 <= it <= 10_000, "has to be from 1 to 10000"

type Length = Duration
  where 1ms <= it <= longest and it.micros() % 1000 == 0,
    "has to be whole milliseconds, from 1ms to ten years"

Options is cli.Cli { command as "COMMAND" }
Plot is cli.Cli { length as "--for TIME" }

type Failure =
  | unreadable(io.Error)
  | bad_line(watch_list.BadLine)
  | no_variables
  | no_terminal
  | no_keys
  | broken_terminal(system.FsError)

fn load(file: cli.FileOrDash) -> List<Variable> {
  bytes = io.reader_or_stdin(file.path()).read_all() catch e { fail Failure.unreadable(e) }
  variables = watch_list.parse(bytes.utf8_lossy().trim_prefix("\u{feff}")) catch e {
    fail Failure.bad_line(e)
  }

  if variables.is_empty() { fail Failure.no_variables }
  variables
}

fn ticks_in(length: Length) -> Tick { Tick(length.ms()) }

fn watch(variables: [Variable], link: Link, plot: Plot) -> Text {
  length = plot.length else if plot.live { longest } else { default_length }
  window = plot.window else if plot.live { min(length, default_length) } else { length }
  axis = Axis { window: ticks_in(window), columns: plot.width * chart.dots_across }
  var scope = Scope.new(variables, link, axis)
  with DebugPort = Probe.new(link, plot.seed) {
    if plot.live {
      watch_live(edit scope, ticks_in(length), plot.height)
    } else {
      scope.run_until(ticks_in(length))
    }
  }

  report.summary(scope, plot.height)
}

fn watch_live(edit scope: Scope, end: Tick, height: Height) {
  received = live.show(edit scope, end, height) catch e {
    fail match e {
      terminal.NoTerminal(_) => Failure.no_terminal
      // After a list that's read from `-`, the terminal has become the input.
      system.FsError(:invalid) if not Terminal.is_terminal(:input) => Failure.no_keys
      system.FsError(reason) => Failure.broken_terminal(reason)
    }
  }

  if received is some(signal) { Signals.exit_with_signal(signal) }
}

fn run(options: Options) -> Text {
  link = Link { allowance: options.words, setup: options.setup }
  match options.command {
    :map => report.memory_map()
    :plan(file) => report.plan_table(plan.plan(load(file), link), link)
    :plot(file, plot) => watch(load(file), link, plot)
  }
}

fn main() -> u8 {
  options = cli.read<Options>("scope", prints_help: false) catch e {
    if e.reason is not :help { return cli.report(e) }
    return print(e.help.map(line => "{line}\n").join(""))
  }

  output = run(options) catch failure {
    return match failure {
      :unreadable(e) => io.report(2, "scope: {e}")
      :bad_line(line) => io.report(2, "scope: line {line.number}: {line.problem.message}")
      :no_variables => io.report(2, "scope: the watch list has no variables")
      :no_terminal => io.report(2, "scope: --live needs a terminal")
      :no_keys => io.report(2, "scope: --live needs a terminal for its keys")
      :broken_terminal(reason) => io.report(2, "scope: can't use the terminal: {reason}")
    }
  }

  print(output)
}

// Returns the exit code.
fn print(output: Str) -> u8 {
  io.with_stdout(add => add(output)) catch e {
    return io.report(3, "scope: the output is incomplete: {e}")
  }

  0
}
