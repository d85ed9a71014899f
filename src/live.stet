// Shows the charts on the terminal as they're made, with the controller running in real time.
import system { FsError }
import tasks
import terminal
import unix
import ./chart { Height }
import ./grid { Step }
import ./line { Line, Piece }
import ./rate { Tick, ticks_per_second }
import ./report
import ./scope { Scope }

const frame_time = 50ms
const control_c = 3
const go_home = "\u{1b}[H"
const erase_line_end = "\u{1b}[K"
const erase_below = "\u{1b}[J"

// Watches until the tick `end`, or until a trigger ends the run or the user quits. Returns the
// signal that stopped it, if any. Fails if the terminal does.
pub fn show(edit scope: Scope, end: Tick, height: Height, step: Step?) -> unix.SignalKind? {
  (_, signal) = terminal.full_screen(1s, screen => {
    (screen_failure, keys_failure) =
      tasks.race(() => animate(edit scope, end, height, step, screen), wait_for_quit)
    if (screen_failure else keys_failure) is some(reason) { fail reason }
  })

  signal
}

// Returns the reason, if it's the terminal that failed.
fn wait_for_quit() -> FsError? {
  loop {
    match Stdin.read(64) {
      :ok(keys) => if keys.has('q') or keys.has(control_c) { return none }
      :failed(reason) => return reason
      :malformed => return FsError.other
      :closed | :canceled | :timed_out => return none
    }
  }
}

// Returns the reason, if it stopped because the terminal failed.
fn animate(
  edit scope: Scope,
  end: Tick,
  height: Height,
  step: Step?,
  screen: terminal.Screen,
) -> FsError? {
  start = Clock.monotonic()
  while scope.now() < end and not scope.has_stopped() and tasks.sleep(frame_time) is :woke {
    // If it falls behind, it catches up a second at a time, so that keys still work.
    due = min((Clock.monotonic() - start).ms(), scope.now() + ticks_per_second)
    scope.run_until(min(due, end))
    (columns, rows) = screen.size()
    Stdout.write(frame(scope, height, step, columns, rows))

    // A terminal that's busy has lost nothing, and is only behind.
    if Stdout.flush() is :failed(reason) and reason is not :busy { return reason }
  }

  none
}

// Returns the text that redraws the screen. Charts are made lower to fit, and then cut off.
fn frame(scope: Scope, height: Height, step: Step?, columns: Int, rows: Int) -> Text {
  // A chart also has a title and a baseline, and the screen has the time axis and a status line.
  // A trigger's mark has its line from the start, so that the charts don't jump when it fires.
  shared_lines = if scope.capture is none { 2 } else { 3 }
  fitting = (rows - shared_lines) / scope.channels.size - 2

  // The last column is left empty, since erasing from there would take its character too.
  room = max(columns - 1, 0)
  var lines = report.charts(scope, fitting.clamp(1, height), step, room)
  status = if lines.size < rows {
    "q quits"
  } else {
    "q quits, and prints the charts that don't fit"
  }

  lines.truncate(max(rows - 1, 0))
  lines.push(Line { pieces: trigger_status(scope) + [:cuttable(status)] })
  go_home + lines.map(line => line.cut_to(room)).join(erase_line_end + "\r\n") + erase_below
}

fn trigger_status(scope: Scope) -> List<Piece> {
  capture = scope.capture else return []
  time = capture.time() else return [:cuttable("waiting  ")]
  [:cuttable("triggered"), :whole(" at {report.time_text(time)}"), :cuttable("  ")]
}
