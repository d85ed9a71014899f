// The charts and the rates that `plot` prints.
import server/scenarios { CommandResult, run_command }
import ../lists { current, two_fast }
import ../main { misses_in, refusal, with_tool }
import ../report

test "plot reports the rate that each variable got" with scenarios {
  with_tool(() => {
    list = "a 0x2004 i16 1000\nb 0x1034 f32 1000\nc 0x4010 u8 20\nd 0x400c u32 0.001"
    expected = """
      variable  wanted Hz  achieved Hz  kept  missed  discarded
      a              1000          490    98     102          0
      b              1000          490    98     102          0
      c                20           20     4       0          0
      d             0.001            -     0       0          0

      In 200 ticks, the port carried 600 of the 600 words that it allows.

      """
    expect run_command("plot - --words 3 --for 200ms", input: list).stdout.ends_with(expected)
  })
}

test "on an overloaded port, the slowest variable can take all of the loss" with scenarios {
  with_tool(() => {
    list = """
      a 0x1034 f32 1000
      b 0x2004 i16 1000
      c 0x4010 u8 1000
      d 0x1048 f32 800
      e 0x3004 u32 400

      """
    stdout = """
      a = 0.530369  (1000 of 1000 Hz)
      │⠳⣄⣀⣠⠴⠋⠉⠉⠉⠉│ -226.874 to 29.8153
      └──────────┘
      b = -67  (1000 of 1000 Hz)
      │⢦⣠⠤⠖⠛⠳⠴⠒⠒⠒│ -3443 to 2489
      └──────────┘
      c = 1  (1000 of 1000 Hz)
      │⣀⣀⣀⣀⣀⡏⠉⠉⠉⠉│ 0 to 1
      └──────────┘
      d = 0.247506  (800 of 800 Hz)
      │⠳⣄⣀⣠⠴⠋⠉⠉⠉⠉│ -105.875 to 13.9138
      └──────────┘
      e = 3446180288  (200 of 400 Hz)
      │⣿⣿⣿⣿⡿⢿⢿⢻⢿⢶│ 35547766 to 4250657654
      └          ┘
      0s        1s
      {report.legend}

      variable  wanted Hz  achieved Hz  kept  missed  discarded
      a              1000         1000  1000       0          0
      b              1000         1000  1000       0          0
      c              1000         1000  1000       0          0
      d               800          800   800       0          0
      e               400          200   200     200          0

      In 1000 ticks, the port carried 12000 of the 12000 words that it allows.

      """
    arguments = "plot - --for 1s --width 10 --height 1"
    expect run_command(arguments, input: list) == CommandResult { stdout }
  })
}

test "a lone variable at 1 Hz gets every sample on the narrowest port" with scenarios {
  with_tool(() => {
    stdout = """
      a1 = 15.1565  (1 of 1 Hz)
      │⢸⡆⣷⢰⡄⣷⢸⡆⣦⢸⡆⣷⢰⡄⣷⢸⡆⣦⢸⡆⣦⢸⡆⣷⢰⡄⣷⢸⡆⣦│ 45.4767
      │⡸⢣⠟⡼⠣⠛⡼⢣⠟⠜⢣⠟⡼⠣⠋⡾⢣⠟⡼⢱⠟⡼⢣⠟⡼⠣⠛⡼⢣⠟│ 4.32169
      └──────────────────────────────┘
      0s                           60s
      {report.legend}

      variable  wanted Hz  achieved Hz  kept  missed  discarded
      a1                1            1    60       0       1146

      In 60000 ticks, the port carried 14472 of the 180000 words that it allows.

      """
    arguments = "plot - --words 3 --for 60s --width 30 --height 2"
    expect run_command(arguments, input: "a1 0x100c f64 1 0x1000\n") == CommandResult { stdout }
  })
}

test "each angle alone gets every sample on a port with a long setup" with scenarios {
  port = each("--words 8 --setup 6", "--words 12 --setup 10")
  with_tool(() => {
    for joint in 0..6 {
      list = "a {0x1004 + 8 * joint} f64 1 0x1000"
      expect misses_in(run_command("plot - {port} --for 5s", input: list).stdout) == [0]
    }
  })
}

test "a lone value gets its samples even if its read has to begin late in a tick" with scenarios {
  with_tool(() => {
    stdout = """
      current = -50  (1 of 1 Hz)
      │⣀⣀⠏⠉⣆⣀⠏⠉⠉⠉│ -3122 to 306
      └──────────┘
      0s        5s
      {report.legend}

      variable  wanted Hz  achieved Hz  kept  missed  discarded
      current           1            1     5       0        118

      In 5000 ticks, the port carried 920 of the 25000 words that it allows.

      """

    // From the start of a tick, this read takes longer than the drives' cycle.
    arguments = "plot - --words 5 --for 5s --width 10 --height 1"
    expect run_command(arguments, input: "current 0x2004 i16 1 0x2000\n")
      == CommandResult { stdout }
  })
}

test "plot keeps to the port that's asked for, and its seed picks the noise" with scenarios {
  with_tool(() => {
    // With this setup, a tick has room for only one of the two.
    expect run_command("plot - --words 7 --setup 4 --for 10ms", input: two_fast).stdout
      .ends_with("In 10 ticks, the port carried 50 of the 70 words that it allows.\n")

    plots = [1, 1, 2].map(seed => run_command("plot - --for 50ms --seed {seed}", input: current))
    expect plots[0] == plots[1] and plots[0] != plots[2]
  })
}

test "plot draws a chart for each variable" with scenarios {
  with_tool(() => {
    expected = """
      base = 29.9832  (50 of 50 Hz)
      │⠤⣄               ⢀⡴⠋⠉⠉⠉⠉⠉⠉⠙⠒⠦⠤│ 62.0454
      │  ⠙⠦⣄⣀⣀⣀⣀⣀⣀⣀⣀⣀⣀⣀⡴⠋            │ -46.4572
      └──────────────────────────────┘
      shoulder = 4.98711  (50 of 50 Hz)
      │      ⢀⡠⠖⠋⠉⠳⣄         ⣀⡤⠖⠒⠦⡀  │ 45.4781
      │⣀⣠⠤⠒⠊⠉⠉      ⠑⠦⠤⠤⠤⠔⠒⠒⠊⠁    ⠈⠢⣄│ 4.98711
      └──────────────────────────────┘
      gripper = 0  (12.5 of 12.5 Hz)
      │          ⡏⠉⠉⠉⠉⠉⠉⠉⠉⠉⠉⠉⠉⠉⠉⢱    │ 1
      │⣀⣀⣀⣀⣀⣀⣀⣀⣀⣀⠇              ⢸⣀⣀⣀⣀│ 0
      └──────────────────────────────┘
      0s                            3s
      """
    expect run_command("plot arm --width 30 --height 2").stdout.starts_with(expected)
  })
}

test "plot prints the charts, their legend and the rates" with scenarios {
  with_tool(() => {
    expected = """
      a = 0  (1000 of 1000 Hz)
      │⠤⠤⠤⠤⠤⠤⠤⠤⠤⠤│ 0 to 0
      └──────────┘
      b = 0  (1000 of 1000 Hz)
      │⠤⠤⠤⠤⠤⠤⠤⠤⠤⠤│ 0 to 0
      └──────────┘
      0s      10ms
      Under each chart: ─ all kept, a gap if any were missed, ! not finite, · not yet

      variable  wanted Hz  achieved Hz  kept  missed  discarded
      a              1000         1000    10       0          0
      b              1000         1000    10       0          0

      In 10 ticks, the port carried 60 of the 120 words that it allows.

      """
    list = "a 0x8000 u8 1000\nb 0x9000 u8 1000\n"
    expect run_command("plot - --for 10ms --width 10 --height 1", input: list)
      == CommandResult { stdout: expected }
  })
}

test "a window shows the end of the run, and a value that's always discarded isn't drawn"
    with scenarios {
  with_tool(() => {
    expected = """
      base = ?  (0 of 50 Hz)
      │          │
      └          ┘
      900ms     1s

      """
    arguments = "plot - --words 3 --for 1s --window 100ms --width 10 --height 1"

    // On this port the read takes longer than the drives' cycle, so their counter always changes.
    expect run_command(arguments, input: "base 0x2004 u64 50 0x2000").stdout.starts_with(expected)
  })
}

test "the time axis starts where the chart's leftmost column does" with scenarios {
  with_tool(() => {
    expected = """
      a = 0  (1000 of 1000 Hz)
      │{"⠤".repeat(64)}│ 0 to 0
      └{"─".repeat(64)}┘
      375ms{" ".repeat(56)}6.36s
      {report.legend}

      variable  wanted Hz  achieved Hz  kept  missed  discarded
      a              1000         1000  6360       0          0

      In 6360 ticks, the port carried 19080 of the 76320 words that it allows.

      """
    arguments = "plot - --for 6360ms --window 6s --width 64 --height 1"
    expect run_command(arguments, input: "a 0x8000 u8 1000\n") == CommandResult { stdout: expected }
  })
}

test "a length of time has to be whole ticks" with scenarios {
  with_tool(() => {
    for length in ["0s", "1500us", "87601h"] {
      expect run_command("plot arm --for {length}")
        == refusal("scope: --for: has to be whole milliseconds, from 1ms to ten years (see --help)")
    }
  })
}
