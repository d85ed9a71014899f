// What `--trigger`, `--hold` and `--after` do to a run and its summary.
import server/scenarios { CommandResult, run_command }
import ../lists { gripper }
import ../main { refusal, with_tool }
import ../report

test "a trigger marks its time under the charts, and gives each variable's value then"
    with scenarios {
  with_tool(() => {
    stdout = """
      gripper = 1  (100 of 100 Hz)
      │⣀⣀⣀⣀⣀⣀⣀⣀⣀⣸⠉⠉⠉⠉⠉⠉⠉⠉⠉⠉│ 0 to 1
      └────────────────────┘
      step = 2  (100 of 100 Hz)
      │⣀⣀⣀⣀⣀⣀⣀⣀⣀⣸⠉⠉⠉⠉⠉⠉⠉⠉⠉⠉│ 1 to 2
      └────────────────────┘
                ^
      525ms            1.51s
      {report.legend}

      variable  wanted Hz  achieved Hz  kept  missed  discarded
      gripper         100          100   151       0          0
      step            100          100   151       0          0

      In 1510 ticks, the port carried 453 of the 18120 words that it allows.

      Triggered at 1.01s. gripper was 0 at 1s, with 0 missed between.
      gripper = 1 at 1.01s
      step = 2 at 1.01s

      """
    list = "gripper 0x4011 u8 100\nstep 0x4010 u8 100\n"
    arguments = "plot - --trigger gripper=1 --width 20 --height 1"
    expect run_command(arguments, input: list) == CommandResult { stdout }
  })
}

test "the trigger's time is that of the first sample in the row that holds" with scenarios {
  with_tool(() => {
    stdout = """
      current = 3981  (1000 of 1000 Hz)
      │          ⢀⣠⠴⠖⠛⠉⠉⠉⠛⠒│ 4780
      │⣀⣀⣀⣀⣀⣀⣀⣤⠤⠚⠉         │ -119
      └────────────────────┘
      base = -35.8065  (50 of 50 Hz)
      │                ⣀⣀⠏⠉│ -35.8065
      │⣀⣀⣀⣀⣀⣀⣀⣀⣀⣀⣀⣀⠤⠤⠒⠒⠁   │ -45.0001
      └────────────────────┘
      step = 3  (10 of 10 Hz)
      │                ⡏⠉⠉⠉│ 3
      │⣀⣀⣀⣀⣀⣀⣀⣀⣀⣀⣀⣀⣀⣀⣀⣀⠇   │ 2
      └────────────────────┘
                     ^
      1.44s           1.638s
      {report.legend}

      variable  wanted Hz  achieved Hz  kept  missed  discarded
      current        1000         1000  1638       0          0
      base             50           50    82       0         12
      step             10           10    17       0          0

      In 1638 ticks, the port carried 5717 of the 19656 words that it allows.

      Triggered at 1.588s. current was 4373 at 1.587s, with 0 missed between.
      current = 4623 at 1.588s
      base = -42.2097 at 1.58s
      step = 2 at 1.501s

      """
    list = "current 0x2004 i16 1000\nbase 0x1004 f64 50 0x1000\nstep 0x4010 u8 10\n"
    arguments =
      "plot - --trigger current>4400 --hold 3 --window 200ms --after 50ms --width 20 --height 2"
    expect run_command(arguments, input: list) == CommandResult { stdout }
  })
}

test "a name may have a sign in it, and a trigger's time that has scrolled off isn't marked"
    with scenarios {
  with_tool(() => {
    stdout = """
      arm->step = 3  (10 of 10 Hz)
      │⣀⣀⣀⣀⣀⣀⣀⣀⣀⣀⠏⠉⠉⠉⠉⠉⠉⠉⠉⠉│ 2 to 3
      └────────────────────┘
      4.1s              5.1s
      {report.legend}

      variable   wanted Hz  achieved Hz  kept  missed  discarded
      arm->step         10           10    51       0          0

      In 5100 ticks, the port carried 153 of the 61200 words that it allows.

      Triggered at 3.1s. arm->step was 5 at 3s, with 0 missed between.
      arm->step = 0 at 3.1s

      """
    list = "arm->step 0x4010 u8 10\n"
    arguments = "plot - --trigger 'arm->step < 1' --window 1s --after 2s --width 20 --height 1"
    expect run_command(arguments, input: list) == CommandResult { stdout }
  })
}

test "a missed period starts the hold again, and doesn't disarm the trigger" with scenarios {
  with_tool(() => {
    stdout = """
      base = 29.0768  (843.75 of 1000 Hz)
      │⠉⠉⠉ ⠉⠉⠉ ⠉⠉⠉ ⠉⠉⠉ ⠒⠒⠒ ⠒⠒⠒ ⠒⠒⠒ ⠒⠒⠒ ⠤⠤⠤ ⠤⠤⠤⣀│ 29.0768 to 29.966
      └─── ─── ─── ─── ─── ─── ─── ─── ─── ────┘
      current = -2594  (1000 of 1000 Hz)
      │⠉⠉⠉⠉⠉⠉⠉⠉⠒⠒⠒⠒⠒⠒⠒⠒⠒⠒⠒⠤⠒⠒⠒⠤⠤⠤⠤⠤⠤⠤⠤⠤⠤⠤⠤⣀⣀⣀⣀⣀│ -2594 to -553
      └────────────────────────────────────────┘
                                           ^
      24ms                                  64ms
      {report.legend}

      variable  wanted Hz  achieved Hz  kept  missed  discarded
      base           1000       843.75    54      10         10
      current        1000         1000    64       0          0

      In 64 ticks, the port carried 704 of the 768 words that it allows.

      Triggered at 60ms. base was 29.9813 at 23ms, with 9 missed between.
      base = 29.255 at 60ms
      current = -2316 at 60ms

      """
    list = "base 0x1004 f64 1000 0x1000\ncurrent 0x2004 i16 1000\n"
    arguments =
      "plot - --trigger base<29.966 --hold 4 --window 40ms --after 1ms --width 40 --height 1"
    expect run_command(arguments, input: list) == CommandResult { stdout }
  })
}

test "a variable with no sample for the trigger's time has missed it, or hasn't had it yet"
    with scenarios {
  with_tool(() => {
    stdout = """
      base = 29.6472  (860 of 1000 Hz)
      │⠉⠉ ⠉⠉⠉ ⠒⠒⠒ ⠒⠒⠒ ⠤⠤⠤ ⣀⣀│ 29.6472 to 29.943
      └── ─── ─── ─── ─── ──┘
      current = -1873  (1000 of 1000 Hz)
      │⠉⠉⠉⠒⠒⠒⠉⠒⠒⠒⠤⠤⠒⠤⠤⠤⠤⠤⣀⠤⣀│ -1873 to -762
      └─────────────────────┘
      tool_z = ?  (- of 1 Hz)
      │                     │
      └·····················┘
                 ^
      29ms               50ms
      {report.legend}

      variable  wanted Hz  achieved Hz  kept  missed  discarded
      base           1000          860    43       7          7
      current        1000         1000    50       0          0
      tool_z            1            -     0       0          0

      In 50 ticks, the port carried 550 of the 600 words that it allows.

      Triggered at 39ms. current was -1094 at 38ms, with 0 missed between.
      base missed
      current = -1346 at 39ms
      tool_z not yet

      """
    list = "base 0x1004 f64 1000 0x1000\ncurrent 0x2004 i16 1000\ntool_z 0x3014 f64 1 0x3000\n"
    arguments = "plot - --trigger current<=-1346 --window 21ms --width 21 --height 1"
    expect run_command(arguments, input: list) == CommandResult { stdout }
  })
}

test "an integer is compared with a level that has a fraction, and --for can cut a run short"
    with scenarios {
  with_tool(() => {
    stdout = """
      uptime = 235929000  (100 of 100 Hz)
      │⣠⠤⠖⠒⠉               │ 0 to 235929000
      └─────···············┘
      base = -1.51422  (50 of 50 Hz)
      │⠉⠉⠓⠢⣄               │ -1.51422 to 30
      └─────···············┘
           ^
      0s                  1s
      {report.legend}

      variable  wanted Hz  achieved Hz  kept  missed  discarded
      uptime          100          100    25       0          0
      base             50           50    13       0          1

      In 250 ticks, the port carried 312 of the 5000 words that it allows.

      Triggered at 200ms. uptime was 186798000 at 190ms, with 0 missed between.
      uptime = 196624000 at 200ms
      base = 7.33899 at 201ms

      """
    list = "uptime 0x4004 u64 100 0x4000\nbase 0x1004 f64 50 0x1000\n"
    arguments = "plot - --trigger uptime>=186798000.5 --for 250ms --width 20 --height 1 --words 20"
    expect run_command(arguments, input: list) == CommandResult { stdout }
  })
}

test "a run ends --after its trigger, or with the tick that it fires in, and never after --for"
    with scenarios {
  (options, ticks) = each(
    ("", 1510),
    ("--window 21ms", 1021),
    ("--after 2s", 3010),
    ("--after 1ms", 1011),
    ("--after 1ms --hold 3", 1031),
    ("--for 1011ms", 1011),
  )
  with_tool(() => {
    ran = run_command("plot - --trigger gripper=1 {options}", input: gripper)
    expect ran.exit_code == 0 and ran.stdout.contains("In {ticks} ticks")
    expect ran.stdout.contains(
      "allows.\n\nTriggered at 1.01s. gripper was 0 at 1s, with 0 missed between.\n"
    )
  })
}

test "a trigger that never fires waits for a minute, and exits with 1" with scenarios {
  with_tool(() => {
    ran = run_command("plot - --trigger a=1 --width 10", input: "a 0x8000 u8 1")
    expect ran.exit_code == 1 and ran.stdout.contains("┘\n59s      60s\n")
    expect ran.stdout.ends_with("No trigger. Samples of a: 0 met it, 60 didn't, 0 missed.\n")
  })
}

test "a condition that's met from the start doesn't fire the trigger" with scenarios {
  with_tool(() => {
    stdout = """
      base = 29.4078  (833.333 of 1000 Hz)
      │⠉⠉⠈⠉⠉⠉⠉⠉⠉⠉⠉⠉⠉⠁⠉⠁⠉⠁⠒⠂⠒⠂⠒⠂⠤⠄⠤⠄⣀⡀│ 29.4078 to 30
      └── ────────── ─ ─ ─ ─ ─ ─ ─ ─ ┘
      0s                          60ms
      {report.legend}

      variable  wanted Hz  achieved Hz  kept  missed  discarded
      base           1000      833.333    50      10         10

      In 60 ticks, the port carried 480 of the 720 words that it allows.

      No trigger. Samples of base: 50 met it, 0 didn't, 10 missed.

      """
    arguments = "plot - --trigger base<=30 --for 60ms --window 60ms --width 30 --height 1"
    expect run_command(arguments, input: "base 0x1004 f64 1000 0x1000\n")
      == CommandResult { exit_code: 1, stdout }
  })
}

test "a bad trigger is refused" with scenarios {
  with_tool(() => {
    expect run_command("plot arm --trigger base>x")
      == refusal("scope: --trigger: expected a name, one of > >= < <= = !=, and a decimal level")
    expect run_command("plot arm --trigger elbow>1")
      == refusal("scope: --trigger: elbow isn't in the watch list")
    expect run_command(
      "plot - --trigger speed>100",
      input: "speed 0x1034 f32 100\nspeed 0x1038 f32 100\n",
    ) == refusal("scope: --trigger: speed is in the watch list more than once")
    for hold in ["0", "-1"] {
      expect run_command("plot arm --trigger base>1 --hold {hold}")
        == refusal("scope: --hold: has to be at least 1 (see --help)")
    }

    for after in ["0s", "1500us", "87601h"] {
      expect run_command("plot arm --trigger base>1 --after {after}") == refusal(
        "scope: --after: has to be whole milliseconds, from 1ms to ten years (see --help)"
      )
    }

    expect run_command("plot arm --hold 1") == refusal("scope: --hold needs --trigger (see --help)")
    expect run_command("plot arm --after 1s")
      == refusal("scope: --after needs --trigger (see --help)")
  })
}
