// The notches that `--grid` puts under the charts.
import server/scenarios { CommandResult, run_command }
import ../lists { current }
import ../main { refusal, with_tool }
import ../report

test "a grid notches each chart at the multiples of its step" with scenarios {
  with_tool(() => {
    stdout = """
      current = -67  (1000 of 1000 Hz)
      │⡀     ⣀⣤⠴⠚⠹⣆ ⣀⣤⣀⣀⣀⣀⣀│ 2489
      │⠙⢦⣠⠞⠋⠉⠉    ⠈⠉⠁      │ -3443
      └┴────┴────┴────┴────┘
      step = 1  (100 of 100 Hz)
      │          ⡏⠉⠉⠉⠉⠉⠉⠉⠉⠉│ 1
      │⣀⣀⣀⣀⣀⣀⣀⣀⣀⣀⡇         │ 0
      └┴────┴────┴────┴────┘
      0s                  1s
      {report.legend}
      ┴ every 250ms, counted from 0s

      variable  wanted Hz  achieved Hz  kept  missed  discarded
      current        1000         1000  1000       0          0
      step            100          100   100       0          0

      In 1000 ticks, the port carried 3300 of the 12000 words that it allows.

      """
    arguments = "plot - --for 1s --width 20 --height 2 --grid 250ms"
    expect run_command(arguments, input: current + "step 0x4010 u8 100\n")
      == CommandResult { stdout }
  })
}

test "notches keep their times when the chart has scrolled" with scenarios {
  with_tool(() => {
    stdout = """
      current = -96  (1000 of 1000 Hz)
      │⢷⣶⣦⣀     ⢀⣀⣀⣀⣀⣀⣀⢀⣀ ⡀⢀⢀⢀⡀⣀⡀⡀⣀⣀⡀⣀⡀│ 381
      │  ⠙⠛⠿⣷⣶⣾⠿⠛⠿⠟⠛⠛⠛⠙⠟⠻⠿⠟⠻⠻⠿⠿⠻⠟⠟⠻⠟⠛⠻⠿│ -220
      └────┴─────┴──────┴─────┴─────┴──┘
      735ms                       1.234s
      {report.legend}
      ┴ every 100ms, counted from 0s

      variable  wanted Hz  achieved Hz  kept  missed  discarded
      current        1000         1000  1234       0          0

      In 1234 ticks, the port carried 3702 of the 14808 words that it allows.

      """
    arguments = "plot - --for 1234ms --window 500ms --width 32 --height 2 --grid 100ms"
    expect run_command(arguments, input: current) == CommandResult { stdout }
  })
}

test "the time at which the run ends has no notch, nor has any later one" with scenarios {
  with_tool(() => {
    stdout = """
      current = -750  (1000 of 1000 Hz)
      │⡀     ⣀⣤⠴⠚⠹⣆        │ 2489
      │⠙⢦⣠⠞⠋⠉⠉    ⠈        │ -3443
      └┴───┴───┴───········┘
      0s                  1s
      {report.legend}
      ┴ every 200ms, counted from 0s

      variable  wanted Hz  achieved Hz  kept  missed  discarded
      current        1000         1000   600       0          0

      In 600 ticks, the port carried 1800 of the 7200 words that it allows.

      """
    arguments = "plot - --for 600ms --window 1s --width 20 --height 2 --grid 0.2s"
    expect run_command(arguments, input: current) == CommandResult { stdout }
  })
}

test "notches are counted both ways from the trigger's time" with scenarios {
  with_tool(() => {
    stdout = """
      current = 3981  (1000 of 1000 Hz)
      │                     ⣀⣀⡤⠤⠴⠖⠒⠚⠋⠉⠉⠉⠉⠉⠉⠋⠓⠒⠂│ 4780
      │⣀⣀⣀⣀⣀⣀⣀⣀⣀⣀⣀⣀⣀⣀⣠⡤⠤⠤⠒⠊⠉⠉                  │ -119
      └─────────┴─────────┴─────────┴──────────┘
      step = 3  (100 of 100 Hz)
      │              ⡏⠉⠉⠉⠉⠉⠉⠉⠉⠉⠉⠉⠉⠉⠉⠉⠉⠉⠉⠉⠉⠉⠉⠉⠉⠉│ 3
      │⣀⣀⣀⣀⣀⣀⣀⣀⣀⣀⣀⣀⣀⣀⠇                         │ 2
      └─────────┴─────────┴─────────┴──────────┘
                                    ^
      1.44s                               1.638s
      {report.legend}
      ┴ every 50ms, counted from 1.588s

      variable  wanted Hz  achieved Hz  kept  missed  discarded
      current        1000         1000  1638       0          0
      step            100          100   164       0          0

      In 1638 ticks, the port carried 5406 of the 19656 words that it allows.

      Triggered at 1.588s. current was 4373 at 1.587s, with 0 missed between.
      current = 4623 at 1.588s
      step = 3 at 1.58s

      """
    arguments = "plot - --trigger current>4400 --hold 3 --window 200ms --after 50ms"
      + " --width 40 --height 2 --grid 50ms"
    expect run_command(arguments, input: current + "step 0x4010 u8 100\n")
      == CommandResult { stdout }
  })
}

test "notches are counted from a trigger's time that has scrolled off" with scenarios {
  with_tool(() => {
    stdout = """
      current = 603  (1000 of 1000 Hz)
      │⣠⣀⣀⣀⣀⣀                          ⣀⣀⣤⠤⠖⠒⠋⠁│ 654
      │     ⠈⠉⠉⠉⠉⠛⠒⠒⠒⠒⠶⠦⠦⠤⠤⠤⣤⣄⣀⣀⣠⡠⠤⠴⠖⠚⠉⠉       │ -3427
      └──────────────┴──────────────┴──────────┘
      1.89s                               2.088s
      {report.legend}
      ┴ every 75ms, counted from 1.588s

      variable  wanted Hz  achieved Hz  kept  missed  discarded
      current        1000         1000  2088       0          0

      In 2088 ticks, the port carried 6264 of the 25056 words that it allows.

      Triggered at 1.588s. current was 4373 at 1.587s, with 0 missed between.
      current = 4623 at 1.588s

      """
    arguments = "plot - --trigger current>4400 --hold 3 --window 200ms --after 500ms"
      + " --width 40 --height 2 --grid 75ms"
    expect run_command(arguments, input: current) == CommandResult { stdout }
  })
}

test "if a trigger never fires, the grid is from 0s, and is given even if no notch shows"
    with scenarios {
  with_tool(() => {
    stdout = """
      current = 28  (1000 of 1000 Hz)
      │⠛⠳⣄             │ 1335
      │  ⠉⠳⣤⣤⠶⠞⠛⠛⠛⠛⠲⠖⠒⠒│ -564
      └────────────────┘
      2.1s          2.5s
      {report.legend}
      ┴ every 2s, counted from 0s

      variable  wanted Hz  achieved Hz  kept  missed  discarded
      current        1000         1000  2500       0          0

      In 2500 ticks, the port carried 7500 of the 30000 words that it allows.

      No trigger. Samples of current: 0 met it, 2500 didn't, 0 missed.

      """
    arguments = "plot - --trigger current>30000 --for 2500ms --window 400ms"
      + " --width 16 --height 2 --grid 2s"
    expect run_command(arguments, input: current) == CommandResult { exit_code: 1, stdout }
  })
}

test "several times in one character make one notch" with scenarios {
  with_tool(() => {
    stdout = """
      current = -26  (1000 of 1000 Hz)
      │⣠⢸⣄⢀⡄⣿⡀⣠ ⣇⢀⡄│ 4807
      │⡟⠉⡏⢻⠋⢹⡟⡟⠉⢻⢻⠟│ -3791
      └┴┴┴┴┴┴┴┴┴┴┴┴┘
      0s         10s
      {report.legend}
      ┴ every 1ms, counted from 0s

      variable  wanted Hz  achieved Hz   kept  missed  discarded
      current        1000         1000  10000       0          0

      In 10000 ticks, the port carried 30000 of the 120000 words that it allows.

      """
    arguments = "plot - --for 10s --width 12 --height 2 --grid 1ms"
    expect run_command(arguments, input: current) == CommandResult { stdout }
  })
}

test "a notch never covers the gap of a missed sample" with scenarios {
  with_tool(() => {
    arguments = "plot - --for 60ms --width 30 --height 1 --grid 1ms"
    expect run_command(arguments, input: "base 0x1004 f64 1000 0x1000\n").stdout
      .contains("\n└┴┴ ┴┴┴┴┴┴┴┴┴┴ ┴ ┴ ┴ ┴ ┴ ┴ ┴ ┴ ┘\n")
  })
}

test "a notch never covers the sign of a value that isn't finite" with scenarios {
  with_tool(() => {
    stdout = """
      x = 3.63629e-38  (1000 of 1000 Hz)
      │⣀⣀⣀⣀⣀⣠⢤⠴⠾⠾⠿⠿⠾⠦⣤⢤⣤⣤⣀⣀│ 4.5885e-40 to 4.02455e-37
      └!!───┴────┴────┴────┘
      0s               200ms
      {report.legend}
      ┴ every 50ms, counted from 0s

      variable  wanted Hz  achieved Hz  kept  missed  discarded
      x              1000         1000   200       0          0

      In 200 ticks, the port carried 600 of the 2400 words that it allows.

      """
    arguments = "plot - --for 200ms --width 20 --height 1 --grid 50ms"
    expect run_command(arguments, input: "x 0x2004 f32 1000\n") == CommandResult { stdout }
  })
}

test "a grid lacks the notches that fall on gaps" with scenarios {
  with_tool(() => {
    stdout = """
      base = 29.4078  (833.333 of 1000 Hz)
      │⠉⠉⠈⠉⠉⠉⠉⠉⠉⠉⠉⠉⠉⠁⠉⠁⠉⠁⠒⠂⠒⠂⠒⠂⠤⠄⠤⠄⣀⡀│ 29.4078 to 30
      └┴─ ──┴────┴── ─ ─ ─ ┴ ─ ─ ─ ─ ┘
      0s                          60ms
      {report.legend}
      ┴ every 10ms, counted from 0s

      variable  wanted Hz  achieved Hz  kept  missed  discarded
      base           1000      833.333    50      10         10

      In 60 ticks, the port carried 480 of the 720 words that it allows.

      """
    arguments = "plot - --for 60ms --width 30 --height 1 --grid 10ms"
    expect run_command(arguments, input: "base 0x1004 f64 1000 0x1000\n")
      == CommandResult { stdout }
  })
}

test "--grid takes the same times as --for" with scenarios {
  with_tool(() => {
    for step in ["0s", "1500us", "87601h"] {
      expect run_command("plot arm --grid {step}") == refusal(
        "scope: --grid: has to be whole milliseconds, from 1ms to ten years (see --help)"
      )
    }

    for step in ["250", "-1s", "often", ""] {
      ran = run_command("plot arm --grid {step}")
      expect ran.exit_code == 2 and ran.stdout == "" and ran.stderr.contains("--grid")
    }

    expect run_command("plot arm --for 1ms --grid 87600h").stdout.count("└┴") == 3
  })
}
