// What `--live` shows on its screen, and the summary that it ends with.
import tasks
import extra/tui
import server/scenarios { HostProcess, becomes_true, run_command, start_command, write_file }
import ../lists { gripper }
import ../main { with_tool }

const example: [u8] = embed "../../examples/arm.watch"

// The code that gives the screen back when a live run ends.
pub const leave_screen = "\u{1b}[?1049l"

// What a live run has on its screen, or had just before it gave the screen back.
pub fn screen(process: HostProcess, columns: Int = 80, rows: Int = 24) -> Text {
  var pane = tui.Pane.new(columns, rows, 0)
  _ = pane.push(process.terminal_output().cut_text(leave_screen).0.bytes)
  pane.frame(0).text()
}

pub fn after_the_screen(process: HostProcess) -> Text {
  process.terminal_output().cut_text(leave_screen).1 else ""
}

// What a live run of three seconds shows at its end.
fn last_frame(list: Str, columns: Int) -> Text {
  write_file("list", list)
  process = start_command("plot list --live --for 3s", has_terminal: true)
  process.resize(columns, 24)
  expect process.wait_for_exit(1m) == 0
  screen(process, columns)
}

test "live charts grow in real time, until q prints the summary" with scenarios {
  with_tool(() => {
    process = start_command("plot arm --live", has_terminal: true)
    _ = tasks.sleep(1200ms)
    expect screen(process).contains("gripper = 1  (12.5 of 12.5 Hz)")
    expect screen(process).contains("──··") and screen(process).contains("q quits")

    process.type_text("q")
    expect process.wait_for_exit(1s) == 0
    expect process.terminal_output().contains("achieved Hz")
  })
}

test "a live run ends with the same summary as any other" with scenarios {
  with_tool(() => {
    summary = run_command("plot arm --for 330ms").stdout
    process = start_command("plot arm --for 330ms --live", has_terminal: true)
    expect process.wait_for_exit(1s) == 0
    expect process.terminal_output().replace("\r\n", "\n").ends_with(summary)
  })
}

test "a live run waits for its trigger, shows it, and stops with the same summary as any other"
    with scenarios {
  with_tool(() => {
    write_file("list", gripper)
    arguments = "plot list --trigger gripper=1 --width 20 --height 30"
    summary = run_command(arguments).stdout
    process = start_command("{arguments} --live", has_terminal: true)
    _ = tasks.sleep(900ms)
    expect screen(process).contains("┘\n0s                  1s\nwaiting  q quits")

    // The chart is as high as the screen allows, and still leaves room for the mark and the axis.
    _ = tasks.sleep(325ms)
    expect screen(process)
      .contains("┘\n                 ^\n200ms             1.2s\ntriggered at 1.01s  q quits")
    expect process.wait_for_exit(400ms) == 0
    expect process.terminal_output().replace("\r\n", "\n").ends_with(summary)
  })
}

test "live notches appear as their times pass, move with the chart, and then follow the trigger"
    with scenarios {
  with_tool(() => {
    write_file("list", gripper)
    arguments = "plot list --trigger gripper=1 --window 800ms --width 16 --height 1 --grid 300ms"
    summary = run_command(arguments).stdout
    process = start_command("{arguments} --live", has_terminal: true)
    _ = tasks.sleep(525ms)
    expect screen(process).contains("└┴─────┴───······┘\n0s           800ms\nwaiting  q quits")

    _ = tasks.sleep(400ms)
    expect screen(process).contains("└────┴─────┴─────┘\n100ms        900ms\nwaiting  q quits")

    // These are at 410ms, 710ms and 1.01s.
    _ = tasks.sleep(200ms)
    expect screen(process)
      .contains("└──┴─────┴─────┴─┘\n               ^\n300ms         1.1s\ntriggered at 1.01s")
    expect not screen(process).contains("counted from")

    expect process.wait_for_exit(1s) == 0
    expect summary.contains("┴ every 300ms, counted from 1.01s\n")
    expect process.terminal_output().replace("\r\n", "\n").ends_with(summary)
  })
}

test "q ends a live run with the summary so far, and with 1 if its trigger hasn't fired"
    with scenarios {
  (wait, exit_code, ending) = each(
    (525ms, 1, "No trigger. Samples of gripper: 0 met it, 50 didn't, 0 missed."),
    (1225ms, 0, "gripper = 1 at 1.01s"),
  )
  with_tool(() => {
    write_file("list", gripper)
    process = start_command("plot list --trigger gripper=1 --live", has_terminal: true)
    _ = tasks.sleep(wait)
    process.type_text("q")
    expect process.wait_for_exit(100ms) == exit_code
    expect after_the_screen(process).trim().ends_with(ending)
  })
}

test "a live run waits for its trigger for more than a minute" with scenarios {
  with_tool(() => {
    write_file("list", "a 0x8000 u8 1")
    process =
      start_command("plot list --trigger a=1 --width 1 --height 1 --live", has_terminal: true)
    _ = tasks.sleep(61_025ms)
    process.type_text("q")
    expect process.wait_for_exit(1s) == 1 and after_the_screen(process).contains("In 61000 ticks")
  })
}

test "live charts are cut to fit a small terminal" with scenarios {
  with_tool(() => {
    process = start_command("plot arm --live", has_terminal: true)
    process.resize(50, 6)
    expect becomes_true(1s, () => screen(process, 50, 6).contains("the charts that don't fit"))
    expect screen(process, 50, 6).starts_with("base = ")

    process.resize(1, 1)
    _ = tasks.sleep(200ms)
    process.type_bytes([3])
    expect process.wait_for_exit(1s) == 0
  })
}

test "on 80 by 24, the example shows all six charts with both ends of their scales" with scenarios {
  with_tool(() => {
    shown = last_frame(example.utf8_lossy(), 80)
    expect shown.count("┘") == 6 and shown.count(" to ") == 6
    for scale in ["4.98711 to 45.4781", "-3443 to 4780", "405.338 to 1104.71"] {
      expect shown.contains(scale)
    }
  })
}

test "a long number on a live scale isn't cut short" with scenarios {
  with_tool(() => {
    words = last_frame("uptime 0x4004 u64 50 0x4000", 76).words().map(word => Text(word))
    expect words.filter(word => word.starts_with("297")) == ["2978538000", "2978538000"]
  })
}

test "on 40 columns, the example's charts end with the present" with scenarios {
  with_tool(() => {
    shown = last_frame(example.utf8_lossy(), 40)
    expect shown.count("└{"─".repeat(37)}┘") == 6
    expect shown.contains("\n1.266s{" ".repeat(31)}3s\n")
  })
}

test "a live chart keeps the present on the screen as it grows, and as the terminal is resized"
    with scenarios {
  with_tool(() => {
    write_file("list", gripper)
    arguments = "plot list --trigger gripper=1 --window 2s --width 40 --height 1 --grid 500ms"
    summary = run_command(arguments).stdout
    process = start_command("{arguments} --live", has_terminal: true)
    process.resize(19, 24)
    _ = tasks.sleep(525ms)
    expect screen(process, 19).contains("└┴─────────······┘\n0s           800ms\n")

    _ = tasks.sleep(700ms)
    expect screen(process, 19).contains("└──┴─────────┴───┘\n             ^\n400ms         1.2s\n")

    process.resize(13, 24)
    _ = tasks.sleep(400ms)
    expect screen(process, 13).contains("└────────┴─┘\n1.1s    1.6s\n")

    process.resize(60, 24)
    _ = tasks.sleep(50ms)
    expect screen(process, 60).contains("│ 0 to 1\n└┴─────────┴─────────┴─────────┴──·······┘\n")

    expect process.wait_for_exit(1s) == 0
    expect process.terminal_output().replace("\r\n", "\n").ends_with(summary)
  })
}
