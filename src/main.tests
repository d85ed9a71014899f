// These tests run the real main on a simulated machine. They try `map` and what the commands share.
// Each other subject has a file in end_to_end/, which uses these helpers.
import tasks
import extra/tui
import server/scenarios {
  CommandResult, HostProcess, becomes_true, run_command, start_command, write_file,
}
import ./lists { arm_list, current, gripper }

pub fn with_tool(scene: fn()) {
  scenarios.run(main, autostart: false, files: [("arm", arm_list)], scene)
}

pub fn refusal(message: Str) -> CommandResult {
  CommandResult { exit_code: 2, stderr: "{message}\n" }
}

// The column of misses in a summary's table.
pub fn misses_in(summary: Str) -> List<Int> {
  rows = summary.lines().map(line => line.words().list()).filter(row => row.size == 6)
  rows.filter_map(row => if row[3].to_int() is none { none } else { row[4].to_int() })
}

test "the map lists the controller's variables" with scenarios {
  with_tool(() => {
    stdout = """
      # name       address  type  hertz  counter
      angle[0]     0x1004   f64   50     0x1000   # degrees
      angle[1]     0x100c   f64   50     0x1000   # degrees
      angle[2]     0x1014   f64   50     0x1000   # degrees
      angle[3]     0x101c   f64   50     0x1000   # degrees
      angle[4]     0x1024   f64   50     0x1000   # degrees
      angle[5]     0x102c   f64   50     0x1000   # degrees
      speed[0]     0x1034   f32   50              # degrees a second
      speed[1]     0x1038   f32   50              # degrees a second
      speed[2]     0x103c   f32   50              # degrees a second
      speed[3]     0x1040   f32   50              # degrees a second
      speed[4]     0x1044   f32   50              # degrees a second
      speed[5]     0x1048   f32   50              # degrees a second
      current[0]   0x2004   i16   50              # milliamps
      current[1]   0x2006   i16   50              # milliamps
      current[2]   0x2008   i16   50              # milliamps
      current[3]   0x200a   i16   50              # milliamps
      current[4]   0x200c   i16   50              # milliamps
      current[5]   0x200e   i16   50              # milliamps
      position[0]  0x3004   f64   50     0x3000   # millimeters
      position[1]  0x300c   f64   50     0x3000   # millimeters
      position[2]  0x3014   f64   50     0x3000   # millimeters
      uptime       0x4004   u64   50     0x4000   # nanoseconds
      parts        0x400c   u32   50              # parts placed
      step         0x4010   u8    50              # the move that's being made
      gripper      0x4011   u8    50              # 1 if it's closed

      """
    expect run_command("map") == CommandResult { stdout }
  })
}

test "the map is a watch list" with scenarios {
  with_tool(() => {
    map = run_command("map").stdout
    variables = watch_list.parse(map) catch _ { panic("the map doesn't parse") }
    expect variables.size == 25
    expect variables[1]
      == Variable { name: "angle[1]", address: 0x100c, kind: :f64, rate: 50_000, counter: 0x400 }
  })
}

test "a bad watch list or port is refused" with scenarios {
  with_tool(() => {
    expect run_command("plan x") == refusal("scope: \"x\": no such file or folder")
    expect run_command("plan -", input: "# none")
      == refusal("scope: the watch list has no variables")
    expect run_command("plan -", input: "\na 8 f64 1") == refusal(
      "scope: line 2: the value lies in more than one word, so it needs its update counter's address"
    )
    expect run_command("plan arm --words 2")
      == refusal("scope: --words has to be more than --setup (see --help)")
    expect run_command("plan arm --words 1001")
      == refusal("scope: --words: has to be from 1 to 1000 (see --help)")
  })
}

test "a lone carriage return ends a line of a watch list, and its comment" with scenarios {
  with_tool(() => {
    list = "base 0x1004 f64 250 0x1000 # degrees\rtool_x 0x3004 f64 250 0x3000\r\n"
      + "uptime 0x4004 u64 125 0x4000\r"
    expected = """
       Hz  words  bursts             variables
      250      8  0x1000+3 0x1000+1  base
      250      8  0x3000+3 0x3000+1  tool_x
      125      8  0x4000+3 0x4000+1  uptime

      The reads need 5000 of the port's 12000 words a second.

      """
    expect run_command("plan -", input: list) == CommandResult { stdout: expected }
    expect run_command("plan -", input: "# arm\rbase 0x1004 f64 50 0x1000\r\nspeed 0x1034 f16 50\r")
      == refusal(
        "scope: line 3: the type has to be u8, i8, u16, i16, u32, i32, f32, u64, i64 or f64"
      )
  })
}

test "a watch list may begin with a byte-order mark, and its lines keep their numbers"
    with scenarios {
  with_tool(() => {
    write_file("list.watch", "\u{feff}# Two halves\nlow 0x2004 i16 50\nacross 0x2007 i16 50\n")
    expect run_command("plan list.watch") == refusal(
      "scope: line 3: the value lies in more than one word, so it needs its update counter's address"
    )
  })
}

test "a reader that goes away ends the tool with 141" with scenarios {
  with_tool(() => {
    process = start_command("map")
    process.close_output()
    expect process.wait_for_exit(1m) == 141
  })
}

fn screen(process: HostProcess, columns: Int = 80, rows: Int = 24) -> Text {
  var pane = tui.Pane.new(columns, rows, 0)
  _ = pane.push(process.terminal_output().bytes)
  pane.frame(0).text()
}

test "live charts grow in real time, until q prints the summary" with scenarios {
  with_tool(() => {
    process = start_command("plot arm --live", has_terminal: true)
    _ = tasks.sleep(1200ms)
    expect screen(process).contains("gripper = 1  (12.5 of 12.5 Hz)")
    expect screen(process).contains("──··") and screen(process).contains("q quits")

    process.type_text("q")
    expect process.wait_for_exit(1s) == 0
    expect process.terminal_output().contains("achieved Hz")
  })
}

test "a live run ends with the same summary as any other" with scenarios {
  with_tool(() => {
    summary = run_command("plot arm --for 330ms").stdout
    process = start_command("plot arm --for 330ms --live", has_terminal: true)
    expect process.wait_for_exit(1s) == 0
    expect process.terminal_output().replace("\r\n", "\n").ends_with(summary)
  })
}

test "a live run waits for its trigger, shows it, and stops with the same summary as any other"
    with scenarios {
  with_tool(() => {
    write_file("list", gripper)
    arguments = "plot list --trigger gripper=1 --width 20 --height 30"
    summary = run_command(arguments).stdout
    process = start_command("{arguments} --live", has_terminal: true)
    _ = tasks.sleep(900ms)
    expect screen(process).contains("┘\n0s                  1s\nwaiting  q quits")

    // The chart is as high as the screen allows, and still leaves room for the mark and the axis.
    _ = tasks.sleep(325ms)
    expect screen(process)
      .contains("┘\n                 ^\n200ms             1.2s\ntriggered at 1.01s  q quits")
    expect process.wait_for_exit(400ms) == 0
    expect process.terminal_output().replace("\r\n", "\n").ends_with(summary)
  })
}

test "live notches appear as their times pass, move with the chart, and then follow the trigger"
    with scenarios {
  with_tool(() => {
    write_file("list", gripper)
    arguments = "plot list --trigger gripper=1 --window 800ms --width 16 --height 1 --grid 300ms"
    summary = run_command(arguments).stdout
    process = start_command("{arguments} --live", has_terminal: true)
    _ = tasks.sleep(525ms)
    expect screen(process).contains("└┴─────┴───······┘\n0s           800ms\nwaiting  q quits")

    _ = tasks.sleep(400ms)
    expect screen(process).contains("└────┴─────┴─────┘\n100ms        900ms\nwaiting  q quits")

    // These are at 410ms, 710ms and 1.01s.
    _ = tasks.sleep(200ms)
    expect screen(process)
      .contains("└──┴─────┴─────┴─┘\n               ^\n300ms         1.1s\ntriggered at 1.01s")
    expect not screen(process).contains("counted from")

    expect process.wait_for_exit(1s) == 0
    expect summary.contains("┴ every 300ms, counted from 1.01s\n")
    expect process.terminal_output().replace("\r\n", "\n").ends_with(summary)
  })
}

test "q ends a live run with the summary so far, and with 1 if its trigger hasn't fired"
    with scenarios {
  (wait, exit_code, ending) = each(
    (525ms, 1, "No trigger. Samples of gripper: 0 met it, 50 didn't, 0 missed."),
    (1225ms, 0, "gripper = 1 at 1.01s"),
  )
  with_tool(() => {
    write_file("list", gripper)
    process = start_command("plot list --trigger gripper=1 --live", has_terminal: true)
    _ = tasks.sleep(wait)
    process.type_text("q")
    expect process.wait_for_exit(100ms) == exit_code
    expect after_the_screen(process).trim().ends_with(ending)
  })
}

test "a live run waits for its trigger for more than a minute" with scenarios {
  with_tool(() => {
    write_file("list", "a 0x8000 u8 1")
    process =
      start_command("plot list --trigger a=1 --width 1 --height 1 --live", has_terminal: true)
    _ = tasks.sleep(61_025ms)
    process.type_text("q")
    expect process.wait_for_exit(1s) == 1 and after_the_screen(process).contains("In 61000 ticks")
  })
}

test "live charts are cut to fit a small terminal" with scenarios {
  with_tool(() => {
    process = start_command("plot arm --live", has_terminal: true)
    process.resize(50, 6)
    expect becomes_true(1s, () => screen(process, 50, 6).contains("the charts that don't fit"))
    expect screen(process, 50, 6).starts_with("base = ")

    process.resize(1, 1)
    _ = tasks.sleep(200ms)
    process.type_bytes([3])
    expect process.wait_for_exit(1s) == 0
  })
}

const example: [u8] = embed "../examples/arm.watch"

// What a live run shows after three seconds, just before it gives the screen back.
fn last_frame(list: Str, columns: Int) -> Text {
  write_file("list", list)
  process = start_command("plot list --live --for 3s", has_terminal: true)
  process.resize(columns, 24)
  expect process.wait_for_exit(1m) == 0
  var pane = tui.Pane.new(columns, 24, 0)
  _ = pane.push(process.terminal_output().cut_text("\u{1b}[?1049l").0.bytes)
  pane.frame(0).text()
}

test "on 80 by 24, the example shows all six charts with both ends of their scales" with scenarios {
  with_tool(() => {
    shown = last_frame(example.utf8_lossy(), 80)
    expect shown.count("┘") == 6 and shown.count(" to ") == 6
    for scale in ["4.98711 to 45.4781", "-3443 to 4780", "405.338 to 1104.71"] {
      expect shown.contains(scale)
    }
  })
}

test "a long number on a live scale isn't cut short" with scenarios {
  with_tool(() => {
    words = last_frame("uptime 0x4004 u64 50 0x4000", 76).words().map(word => Text(word))
    expect words.filter(word => word.starts_with("297")) == ["2978538000", "2978538000"]
  })
}

test "on 40 columns, the example's charts end with the present" with scenarios {
  with_tool(() => {
    shown = last_frame(example.utf8_lossy(), 40)
    expect shown.count("└{"─".repeat(37)}┘") == 6
    expect shown.contains("\n1.266s{" ".repeat(31)}3s\n")
  })
}

test "a live chart keeps the present on the screen as it grows, and as the terminal is resized"
    with scenarios {
  with_tool(() => {
    write_file("list", gripper)
    arguments = "plot list --trigger gripper=1 --window 2s --width 40 --height 1 --grid 500ms"
    summary = run_command(arguments).stdout
    process = start_command("{arguments} --live", has_terminal: true)
    process.resize(19, 24)
    _ = tasks.sleep(525ms)
    expect screen(process, 19).contains("└┴─────────······┘\n0s           800ms\n")

    _ = tasks.sleep(700ms)
    expect screen(process, 19).contains("└──┴─────────┴───┘\n             ^\n400ms         1.2s\n")

    process.resize(13, 24)
    _ = tasks.sleep(400ms)
    expect screen(process, 13).contains("└────────┴─┘\n1.1s    1.6s\n")

    process.resize(60, 24)
    _ = tasks.sleep(50ms)
    expect screen(process, 60).contains("│ 0 to 1\n└┴─────────┴─────────┴─────────┴──·······┘\n")

    expect process.wait_for_exit(1s) == 0
    expect process.terminal_output().replace("\r\n", "\n").ends_with(summary)
  })
}

test "a signal ends a live run, and gives the screen back" with scenarios {
  with_tool(() => {
    process = start_command("plot arm --live", has_terminal: true)
    _ = tasks.sleep(200ms)
    process.signal(:term)
    expect process.wait_for_exit(1s) == 143
    expect process.terminal_output().contains("\u{1b}[?1049l")
  })
}

test "live charts need a terminal" with scenarios {
  with_tool(() => {
    expect run_command("plot arm --live") == refusal("scope: --live needs a terminal")
    expect run_command("plot - --live", input: current) == refusal("scope: --live needs a terminal")
  })
}

const needs_keys = "scope: --live needs a terminal for its keys"

test "a live run whose input is redirected says that it needs a terminal for its keys"
    with scenarios {
  with_tool(() => {
    process = start_command("plot arm --live", piped_input: "", has_terminal: true)
    expect process.wait_for_exit(1s) == 2
    expect process.terminal_output().trim() == needs_keys
  })
}

test "however its streams are redirected, a live run works or says what it lacks" with scenarios {
  (file, is_input_piped) = each(("arm", false), ("arm", true), ("-", true))
  has_piped_output = each(false, true)
  with_tool(() => {
    piped_input: [u8]? = if is_input_piped { arm_list.bytes } else { none }
    process = start_command(
      "plot {file} --live",
      piped_input: piped_input,
      has_piped_output: has_piped_output,
      has_terminal: true,
    )
    if has_piped_output {
      expect process.wait_for_exit(1s) == 2
      expect process.terminal_output().trim() == "scope: --live needs a terminal"
    } else if is_input_piped and file != "-" {
      expect process.wait_for_exit(1s) == 2
      expect process.terminal_output().trim() == needs_keys
    } else {
      expect becomes_true(1s, () => screen(process).contains("q quits"))
      process.type_text("q")
      expect process.wait_for_exit(1s) == 0
      expect after_the_screen(process).contains("achieved Hz")
    }
  })
}

test "keys that fail during a run aren't called missing, even if the list was piped in"
    with scenarios {
  with_tool(() => {
    process = start_command("plot - --live", piped_input: arm_list, has_terminal: true)
    _ = tasks.sleep(200ms)
    Stdin.read.answer_next(:failed(:invalid))
    process.type_text("x")
    expect process.wait_for_exit(1s) == 2
    expect after_the_screen(process).contains("scope: can't use the terminal")
  })
}

test "a live run ends with 2 if its screen can no longer be drawn on" with scenarios {
  with_tool(() => {
    process = start_command("plot arm --live", has_terminal: true)
    _ = tasks.sleep(200ms)
    Stdout.flush.answer_next(:failed(:other))
    expect process.wait_for_exit(1s) == 2
    expect process.terminal_output().contains("scope: can't use the terminal")
  })
}

test "a live run ends with 2 if its keys can no longer be read" with scenarios {
  with_tool(() => {
    process = start_command("plot arm --live --for 4s", has_terminal: true)
    _ = tasks.sleep(200ms)
    Stdin.read.answer_next(:failed(:other))
    process.type_text("x")
    expect process.wait_for_exit(1s) == 2
    expect process.terminal_output().contains("scope: can't use the terminal")
  })
}

fn after_the_screen(process: HostProcess) -> Text {
  process.terminal_output().cut_text("\u{1b}[?1049l").1 else ""
}

type Millis = Int where 1 <= it <= 300

test "a live run succeeds only if its terminal works to the end, however slowly" (
  reason: system.FsError,
  is_screen: Bool,
  at: Millis,
) with scenarios {
  with_tool(() => {
    process = start_command("plot arm --live --for 400ms", has_terminal: true)
    _ = tasks.sleep(Duration.from_ms(at))
    if is_screen {
      Stdout.flush.answer_next(:failed(reason))
    } else {
      Stdin.read.answer_next(:failed(reason))
      process.type_text("x")
    }

    // A screen that's busy has lost nothing, and is only behind.
    if is_screen and reason is :busy {
      expect process.wait_for_exit(1s) == 0
      expect after_the_screen(process).contains("In 400 ticks")
    } else {
      expect process.wait_for_exit(100ms) == 2
      expect after_the_screen(process).contains("scope: can't use the terminal")
    }
  })
}
