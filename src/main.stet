// The command line of `scope`, which plots a running robot controller's variables.
import cli
import io
import ./chart { Height }
import ./debug_port { Allowance, DebugPort, Link }
import ./plan
import ./probe { Probe }
import ./rate { Tick }
import ./report
import ./scope { Scope }
import ./strip { Axis }
import ./watch_list { Variable }

// Plots a simulated robot controller's variables through its slow debug port. A watch list has a
// line for each variable: NAME ADDRESS TYPE HERTZ, and for one that lies in more than one 32-bit
// word, its update counter's address.
data Options {
  words: Allowance = 12,  // how many words the port carries in each 1 ms tick
  setup: Size = 2,        // how many of those it takes to start a burst
  command: Command,
} where setup < words, "--words has to be more than --setup"

type Command =
  | map                                     // print the controller's variables as a watch list
  | plan(watch_list: cli.FileOrDash)        // show how the variables would be read
  | plot(watch_list: cli.FileOrDash, Plot)  // watch the variables, and chart them

data Plot {
  length: Length = 3s,  // how long to watch, in the controller's time
  seed: u64 = 1,        // picks the controller's noise
  window: Length?,      // chart only this much of the end
  width: Width = 64,    // how many characters wide each chart is
  height: Height = 4,   // how many lines high
}

type Width = Int where 1 <= it <= 10_000, "has to be from 1 to 10000"

type Length = Duration
  where 1ms <= it <= 87_600h and it.micros() % 1000 == 0,
    "has to be whole milliseconds, from 1ms to ten years"

Options is cli.Cli { command as "COMMAND" }
Plot is cli.Cli { length as "--for TIME" }

type Failure = unreadable(io.Error) | bad_line(watch_list.BadLine) | no_variables

fn load(file: cli.FileOrDash) -> List<Variable> {
  bytes = io.reader_or_stdin(file.path()).read_all() catch e { fail Failure.unreadable(e) }
  variables = watch_list.parse(bytes.utf8_lossy().trim_prefix("\u{feff}")) catch e {
    fail Failure.bad_line(e)
  }

  if variables.is_empty() { fail Failure.no_variables }
  variables
}

fn ticks_in(length: Length) -> Tick { Tick(length.ms()) }

fn watch(variables: [Variable], link: Link, plot: Plot) -> Text {
  window = ticks_in(plot.window else plot.length)
  var scope = Scope.new(variables, link, Axis { window, columns: plot.width * chart.dots_across })
  with DebugPort = Probe.new(link, plot.seed) { scope.run_until(ticks_in(plot.length)) }
  report.summary(scope, plot.height)
}

fn run(options: Options) -> Text {
  link = Link { allowance: options.words, setup: options.setup }
  match options.command {
    :map => report.memory_map()
    :plan(file) => report.plan_table(plan.plan(load(file), link), link)
    :plot(file, plot) => watch(load(file), link, plot)
  }
}

fn main() -> u8 {
  options = cli.read<Options>("scope") catch e { return cli.report(e) }
  output = run(options) catch failure {
    return match failure {
      :unreadable(e) => io.report(2, "scope: {e}")
      :bad_line(line) => io.report(2, "scope: line {line.number}: {line.problem.message}")
      :no_variables => io.report(2, "scope: the watch list has no variables")
    }
  }

  io.with_stdout(add => add(output)) catch e {
    return io.report(3, "scope: the output is incomplete: {e}")
  }

  0
}
