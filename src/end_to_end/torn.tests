// The summary's last line, which names the values that may be torn.
import server/scenarios { CommandResult, run_command }
import ../main { with_tool }
import ../report

test "a torn value that fires a trigger is pointed out, if its counter stood still" with scenarios {
  with_tool(() => {
    stdout = """
      up = 21970096000  (250 of 250 Hz)
      │⣀⣀⣀⣀⣀⣀⣀⣀⣀⣸⣀⣀⣀⣀⣀⣠⠤⠤⠤⠄│ 20996929000 to 25763735296
      └────────────────────┘
                ^
      21s            21.977s
      {report.legend}

      variable  wanted Hz  achieved Hz  kept  missed  discarded
      up              250          250  5494       0          0

      In 21977 ticks, the port carried 65931 of the 65931 words that it allows.

      Triggered at 21.477s. up was 21468768000 at 21.473s, with 0 missed between.
      up = 25763735296 at 21.477s

      Changed while its counter didn't, so it may be torn: up

      """
    arguments = "plot - --words 3 --trigger up>23000000000 --width 20 --height 1"
    expect run_command(arguments, input: "up 0x4004 u64 250 0x10\n") == CommandResult { stdout }
  })
}

test "the torn values are named last, even if the trigger never fires" with scenarios {
  with_tool(() => {
    stdout = """
      up = 983054000  (100 of 100 Hz)
      │⣀⣀⣀⡤⠤⠤⠤⠤⠤⠤⠒⠒⠒⠒⠒⠒⠊⠉⠉⠉│ 0 to 983054000
      └┴────┴────┴────┴────┘
      0s                  1s
      {report.legend}
      ┴ every 250ms, counted from 0s

      variable  wanted Hz  achieved Hz  kept  missed  discarded
      up              100          100   100       0          0

      In 1000 ticks, the port carried 1000 of the 12000 words that it allows.

      No trigger. Samples of up: 0 met it, 100 didn't, 0 missed.

      Changed while its counter didn't, so it may be torn: up

      """
    arguments = "plot - --for 1s --width 20 --height 1 --trigger up<0 --grid 250ms"
    expect run_command(arguments, input: "up 0x4004 u64 100 0x10\n")
      == CommandResult { exit_code: 1, stdout }
  })
}

test "only wide values that changed while their counters didn't are called torn" with scenarios {
  with_tool(() => {
    list = """
      up       0x4004  u64  50  0x4008
      base     0x1004  f64  50  0x1000
      still    0x8004  f64  50  0x8000
      current  0x2004  i16  50  0x9000
      tool_z   0x3014  f64  50  0x10
      """
    stdout = """
      up = 973205000  (50 of 50 Hz)
      │⣀⣀⣀⡠⠤⠤⠤⠤⠤⠤⠒⠒⠒⠒⠒⠒⠋⠉⠉⠉│ 0 to 973205000
      └────────────────────┘
      base = -45.0196  (50 of 50 Hz)
      │⠉⠉⠉⠒⠒⠢⠤⠤⣀⣀⣀⣀⣀⣀⣀⣀⣀⣀⣀⣀│ -46.4572 to 30
      └────────────────────┘
      still = 0  (50 of 50 Hz)
      │⠤⠤⠤⠤⠤⠤⠤⠤⠤⠤⠤⠤⠤⠤⠤⠤⠤⠤⠤⠤│ 0 to 0
      └────────────────────┘
      current = -89  (50 of 50 Hz)
      │⠢⢄⣀⠤⠤⠤⠖⠒⠊⠉⠉⠒⠤⠒⠒⠒⠒⠒⠒⠒│ -3378 to 2249
      └────────────────────┘
      tool_z = 412.41  (50 of 50 Hz)
      │⠉⠉⠉⠉⠉⠑⠒⠒⠒⠒⠒⠒⠒⠢⠤⠤⠤⣀⣀⣀│ 412.41 to 1104.71
      └────────────────────┘
      0s                  1s
      {report.legend}

      variable  wanted Hz  achieved Hz  kept  missed  discarded
      up               50           50    50       0          0
      base             50           50    50       0          3
      still            50           50    50       0          0
      current          50           50    50       0          0
      tool_z           50           50    50       0          0

      In 1000 ticks, the port carried 2274 of the 64000 words that it allows.

      Changed while its counter didn't, so it may be torn: up tool_z

      """
    expect run_command("plot - --for 1s --words 64 --width 20 --height 1", input: list)
      == CommandResult { stdout }
  })
}
