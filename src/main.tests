// These tests run the real main on a simulated machine. They try `map` and what the commands share.
// Each other subject has a file in end_to_end/, which uses these helpers.
import server/scenarios { CommandResult, run_command, start_command, write_file }
import ./lists { arm_list }

pub fn with_tool(scene: fn()) {
  scenarios.run(main, autostart: false, files: [("arm", arm_list)], scene)
}

pub fn refusal(message: Str) -> CommandResult {
  CommandResult { exit_code: 2, stderr: "{message}\n" }
}

// The column of misses in a summary's table.
pub fn misses_in(summary: Str) -> List<Int> {
  rows = summary.lines().map(line => line.words().list()).filter(row => row.size == 6)
  rows.filter_map(row => if row[3].to_int() is none { none } else { row[4].to_int() })
}

test "the map lists the controller's variables" with scenarios {
  with_tool(() => {
    stdout = """
      # name       address  type  hertz  counter
      angle[0]     0x1004   f64   50     0x1000   # degrees
      angle[1]     0x100c   f64   50     0x1000   # degrees
      angle[2]     0x1014   f64   50     0x1000   # degrees
      angle[3]     0x101c   f64   50     0x1000   # degrees
      angle[4]     0x1024   f64   50     0x1000   # degrees
      angle[5]     0x102c   f64   50     0x1000   # degrees
      speed[0]     0x1034   f32   50              # degrees a second
      speed[1]     0x1038   f32   50              # degrees a second
      speed[2]     0x103c   f32   50              # degrees a second
      speed[3]     0x1040   f32   50              # degrees a second
      speed[4]     0x1044   f32   50              # degrees a second
      speed[5]     0x1048   f32   50              # degrees a second
      current[0]   0x2004   i16   50              # milliamps
      current[1]   0x2006   i16   50              # milliamps
      current[2]   0x2008   i16   50              # milliamps
      current[3]   0x200a   i16   50              # milliamps
      current[4]   0x200c   i16   50              # milliamps
      current[5]   0x200e   i16   50              # milliamps
      position[0]  0x3004   f64   50     0x3000   # millimeters
      position[1]  0x300c   f64   50     0x3000   # millimeters
      position[2]  0x3014   f64   50     0x3000   # millimeters
      uptime       0x4004   u64   50     0x4000   # nanoseconds
      parts        0x400c   u32   50              # parts placed
      step         0x4010   u8    50              # the move that's being made
      gripper      0x4011   u8    50              # 1 if it's closed

      """
    expect run_command("map") == CommandResult { stdout }
  })
}

test "the map is a watch list" with scenarios {
  with_tool(() => {
    map = run_command("map").stdout
    variables = watch_list.parse(map) catch _ { panic("the map doesn't parse") }
    expect variables.size == 25
    expect variables[1]
      == Variable { name: "angle[1]", address: 0x100c, kind: :f64, rate: 50_000, counter: 0x400 }
  })
}

test "a bad watch list or port is refused" with scenarios {
  with_tool(() => {
    expect run_command("plan x") == refusal("scope: \"x\": no such file or folder")
    expect run_command("plan -", input: "# none")
      == refusal("scope: the watch list has no variables")
    expect run_command("plan -", input: "\na 8 f64 1") == refusal(
      "scope: line 2: the value lies in more than one word, so it needs its update counter's address"
    )
    expect run_command("plan arm --words 2")
      == refusal("scope: --words has to be more than --setup (see --help)")
    expect run_command("plan arm --words 1001")
      == refusal("scope: --words: has to be from 1 to 1000 (see --help)")
  })
}

test "a lone carriage return ends a line of a watch list, and its comment" with scenarios {
  with_tool(() => {
    list = "base 0x1004 f64 250 0x1000 # degrees\rtool_x 0x3004 f64 250 0x3000\r\n"
      + "uptime 0x4004 u64 125 0x4000\r"
    expected = """
       Hz  words  bursts             variables
      250      8  0x1000+3 0x1000+1  base
      250      8  0x3000+3 0x3000+1  tool_x
      125      8  0x4000+3 0x4000+1  uptime

      The reads need 5000 of the port's 12000 words a second.

      """
    expect run_command("plan -", input: list) == CommandResult { stdout: expected }
    expect run_command("plan -", input: "# arm\rbase 0x1004 f64 50 0x1000\r\nspeed 0x1034 f16 50\r")
      == refusal(
        "scope: line 3: the type has to be u8, i8, u16, i16, u32, i32, f32, u64, i64 or f64"
      )
  })
}

test "a watch list may begin with a byte-order mark, and its lines keep their numbers"
    with scenarios {
  with_tool(() => {
    write_file("list.watch", "\u{feff}# Two halves\nlow 0x2004 i16 50\nacross 0x2007 i16 50\n")
    expect run_command("plan list.watch") == refusal(
      "scope: line 3: the value lies in more than one word, so it needs its update counter's address"
    )
  })
}

test "a reader that goes away ends the tool with 141" with scenarios {
  with_tool(() => {
    process = start_command("map")
    process.close_output()
    expect process.wait_for_exit(1m) == 141
  })
}
