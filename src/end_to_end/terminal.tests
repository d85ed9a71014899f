// What `--live` does if it gets a signal, or its terminal is missing or fails.
import system
import tasks
import server/scenarios { becomes_true, run_command, start_command }
import ../lists { arm_list, current }
import ../main { refusal, with_tool }
import ./live { after_the_screen, leave_screen, screen }

const needs_keys = "scope: --live needs a terminal for its keys"

test "a signal ends a live run, and gives the screen back" with scenarios {
  with_tool(() => {
    process = start_command("plot arm --live", has_terminal: true)
    _ = tasks.sleep(200ms)
    process.signal(:term)
    expect process.wait_for_exit(1s) == 143
    expect process.terminal_output().contains(leave_screen)
  })
}

test "live charts need a terminal" with scenarios {
  with_tool(() => {
    expect run_command("plot arm --live") == refusal("scope: --live needs a terminal")
    expect run_command("plot - --live", input: current) == refusal("scope: --live needs a terminal")
  })
}

test "a live run whose input is redirected says that it needs a terminal for its keys"
    with scenarios {
  with_tool(() => {
    process = start_command("plot arm --live", piped_input: "", has_terminal: true)
    expect process.wait_for_exit(1s) == 2
    expect process.terminal_output().trim() == needs_keys
  })
}

test "however its streams are redirected, a live run works or says what it lacks" with scenarios {
  (file, is_input_piped) = each(("arm", false), ("arm", true), ("-", true))
  has_piped_output = each(false, true)
  with_tool(() => {
    piped_input: [u8]? = if is_input_piped { arm_list.bytes } else { none }
    process = start_command(
      "plot {file} --live",
      piped_input: piped_input,
      has_piped_output: has_piped_output,
      has_terminal: true,
    )
    if has_piped_output {
      expect process.wait_for_exit(1s) == 2
      expect process.terminal_output().trim() == "scope: --live needs a terminal"
    } else if is_input_piped and file != "-" {
      expect process.wait_for_exit(1s) == 2
      expect process.terminal_output().trim() == needs_keys
    } else {
      expect becomes_true(1s, () => screen(process).contains("q quits"))
      process.type_text("q")
      expect process.wait_for_exit(1s) == 0
      expect after_the_screen(process).contains("achieved Hz")
    }
  })
}

test "keys that fail during a run aren't called missing, even if the list was piped in"
    with scenarios {
  with_tool(() => {
    process = start_command("plot - --live", piped_input: arm_list, has_terminal: true)
    _ = tasks.sleep(200ms)
    Stdin.read.answer_next(:failed(:invalid))
    process.type_text("x")
    expect process.wait_for_exit(1s) == 2
    expect after_the_screen(process).contains("scope: can't use the terminal")
  })
}

test "a live run ends with 2 if its screen can no longer be drawn on" with scenarios {
  with_tool(() => {
    process = start_command("plot arm --live", has_terminal: true)
    _ = tasks.sleep(200ms)
    Stdout.flush.answer_next(:failed(:other))
    expect process.wait_for_exit(1s) == 2
    expect process.terminal_output().contains("scope: can't use the terminal")
  })
}

test "a live run ends with 2 if its keys can no longer be read" with scenarios {
  with_tool(() => {
    process = start_command("plot arm --live --for 4s", has_terminal: true)
    _ = tasks.sleep(200ms)
    Stdin.read.answer_next(:failed(:other))
    process.type_text("x")
    expect process.wait_for_exit(1s) == 2
    expect process.terminal_output().contains("scope: can't use the terminal")
  })
}

type Millis = Int where 1 <= it <= 300

test "a live run succeeds only if its terminal works to the end, however slowly" (
  reason: system.FsError,
  is_screen: Bool,
  at: Millis,
) with scenarios {
  with_tool(() => {
    process = start_command("plot arm --live --for 400ms", has_terminal: true)
    _ = tasks.sleep(Duration.from_ms(at))
    if is_screen {
      Stdout.flush.answer_next(:failed(reason))
    } else {
      Stdin.read.answer_next(:failed(reason))
      process.type_text("x")
    }

    // A screen that's busy has lost nothing, and is only behind.
    if is_screen and reason is :busy {
      expect process.wait_for_exit(1s) == 0
      expect after_the_screen(process).contains("In 400 ticks")
    } else {
      expect process.wait_for_exit(100ms) == 2
      expect after_the_screen(process).contains("scope: can't use the terminal")
    }
  })
}
