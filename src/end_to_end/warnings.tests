// The warnings that `plan` gives after its table.
import server/scenarios { CommandResult, run_command }
import ../crowds { SmallSetup }
import ../lists { three_angles, two_fast, uptime }
import ../main { misses_in, with_tool }

const too_many = "That's too many, so samples will be missed."
const little_room = "That leaves little room, so samples may be missed."

const no_room_again =
  "That leaves little room to read discarded values again, so samples may be missed."

const too_long = "Too long to go between the faster reads, so samples may be missed:"
const unfit = "Some reads don't fit in their own periods, so samples may be missed."

test "plan warns of a port that's overloaded" with scenarios {
  with_tool(() => {
    expect run_command("plan - --words 3", input: "a 0 u8 1000\nb 40 u8 1").stdout
      .ends_with("3003 of the port's 3000 words a second.\n{too_many}\n{too_long} b\n")
  })
}

test "plan leaves out the setups that neighbors share, so too many words may miss nothing"
    with scenarios {
  with_tool(() => {
    list = """
      s0 0x1034 f32 1000
      s1 0x1038 f32 900
      s2 0x103c f32 800
      s3 0x1040 f32 700
      s4 0x1044 f32 650

      """
    stdout = """
        Hz  words  bursts    variables
      1000      3  0x1034+1  s0
       900      3  0x1038+1  s1
       800      3  0x103c+1  s2
       700      3  0x1040+1  s3
       650      3  0x1044+1  s4

      The reads need 12150 of the port's 12000 words a second.
      {too_many}

      """
    expect run_command("plan -", input: list) == CommandResult { stdout }
    expect misses_in(run_command("plot - --for 10s", input: list).stdout) == List.filled(5, 0)
  })
}

test "plan warns of a port that's nearly full" with scenarios {
  with_tool(() => {
    expect run_command("plan - --words 4", input: "a 0 u8 1000").stdout.ends_with("{little_room}\n")
    expect run_command("plan - --words 5", input: "a 0 u8 1000").stdout.ends_with("a second.\n")
  })
}

test "plan warns if there's little room to read discarded values again" with scenarios {
  with_tool(() => {
    list = """
      base    0x1004  f64  250  0x1000
      wrist   0x102c  f64  250  0x1000
      tool_z  0x3014  f64  250  0x3000
      uptime  0x4004  u64  250  0x4000
      """
    table_text = """
       Hz  words  bursts                      variables
      250     12  0x1000+3 0x102c+2 0x1000+1  base wrist
      250     10  0x3000+1 0x3014+2 0x3000+1  tool_z
      250      8  0x4000+3 0x4000+1           uptime

      The reads need 7500 of the port's 12000 words a second.

      """
    expect run_command("plan -", input: list)
      == CommandResult { stdout: "{table_text}{no_room_again}\n" }

    // Twice this read is just the 10,000 words that are allowed.
    expect run_command("plan -", input: "a 4 f64 625 0").stdout.ends_with("a second.\n")
    expect run_command("plan -", input: "a 4 f64 625.001 0").stdout.ends_with("{no_room_again}\n")
  })
}

fn speeds_and_currents(hertz: Int) -> Text {
  speeds = List.filled_by(6, at => "speed[{at}] {0x1034 + 4 * at} f32 {hertz}\n")
  currents = List.filled_by(6, at => "current[{at}] {0x2004 + 2 * at} i16 {hertz}\n")
  (speeds + currents).join("")
}

test "plan warns of reads that don't fit in their periods, if it warns of nothing else"
    with scenarios {
  (hertz, words, ending) = each(
    (600, 12, "7800 of the port's 12000 words a second.\n{unfit}"),
    (600, 13, "7800 of the port's 13000 words a second."),
    (800, 12, "10400 of the port's 12000 words a second.\n{little_room}"),
  )
  with_tool(() => {
    stdout = """
       Hz  words  bursts    variables
      {hertz}      8  0x1034+6  speed[0] speed[1] speed[2] speed[3] speed[4] speed[5]
      {hertz}      5  0x2004+3  current[0] current[1] current[2] current[3] current[4] current[5]

      The reads need {ending}

      """
    expect run_command("plan - --words {words}", input: speeds_and_currents(hertz))
      == CommandResult { stdout }
  })
}

test "plan doesn't warn of a list that loses samples only to updates" with scenarios {
  with_tool(() => {
    list = """
      a0  0x1004  f64  200  0x1000
      a1  0x100c  f64  200  0x1000
      c0  0x2004  i16  200
      a3  0x101c  f64  100  0x1000
      s0  0x1034  f32  100
      s5  0x1048  f32  100
      p1  0x300c  f64  100  0x3000
      """
    stdout = """
       Hz  words  bursts                      variables
      200     10  0x1000+5 0x1000+1           a0 a1
      200      3  0x2004+1                    c0
      100     10  0x1000+1 0x101c+2 0x1000+1  a3
      100      3  0x1034+1                    s0
      100      3  0x1048+1                    s5
      100     10  0x3000+5 0x3000+1           p1

      The reads need 5200 of the port's 12000 words a second.

      """
    expect run_command("plan -", input: list) == CommandResult { stdout }
  })
}

// Neighboring words that the controller never writes, so no value of theirs is discarded.
type Stretch { words: Words, hertz: Hertz, is_checked: Bool }
type Words = Int where 1 <= it <= 6
type Hertz = Int where 100 <= it <= 1000
type Stretches = List<Stretch> where 1 <= it.size <= 3

fn list_of(stretches: [Stretch]) -> Text {
  var list = ""
  for at, stretch in stretches {
    counter = 0x8000 + 0x100 * at
    for word in 1..=stretch.words {
      list.add("v {counter + 4 * word} u32 {stretch.hertz}")
      list.add(if stretch.is_checked { " {counter}\n" } else { "\n" })
    }
  }

  list
}

test "on the narrowest port with no other warning, plan warns just if plot then misses a sample" (
  stretches: Stretches,
  setup: SmallSetup,
) with scenarios {
  set_time_limit(120s)
  with_tool(() => {
    list = list_of(stretches)
    for words in setup + 1..1000 {
      options = "- --words {words} --setup {setup}"
      planned = run_command("plan {options}", input: list).stdout
      is_warned = planned.ends_with("a second.\n{unfit}\n")
      if is_warned or planned.ends_with("a second.\n") {
        misses = misses_in(run_command("plot {options} --for 10s --width 1", input: list).stdout)
        expect misses.size == list.count("\n") and is_warned == (misses.sum() > 0)
        return
      }

      expect not planned.contains(unfit)
    }

    panic("these few variables fit in the widest port")
  })
}

test "plan names the variables whose reads are too long to go between the faster ones"
    with scenarios {
  with_tool(() => {
    list = two_fast + "parts 0x400c u32 500\n" + three_angles.replace(" 10 ", " 100 ")
    angles = "{too_long} base shoulder elbow\n"
    in_two_reads = """
        Hz  words  bursts                      variables
      1000      3  0x1034+1                    speed
      1000      3  0x2004+1                    current
       500      3  0x400c+1                    parts
       100     10  0x1000+5 0x1000+1           base shoulder
       100     10  0x1000+1 0x1014+2 0x1000+1  elbow

      The reads need 9500 of the port's 12000 words a second.

      """
    expect run_command("plan -", input: list)
      == CommandResult { stdout: "{in_two_reads}{no_room_again}\n{angles}" }

    in_one_read = """
        Hz  words  bursts             variables
      1000      3  0x1034+1           speed
      1000      3  0x2004+1           current
       500      3  0x400c+1           parts
       100     12  0x1000+7 0x1000+1  base shoulder elbow

      The reads need 8700 of the port's
      """
    expect run_command("plan - --words 14", input: list)
      == CommandResult { stdout: "{in_one_read} 14000 words a second.\n{angles}" }
    expect run_command("plan - --words 16", input: list)
      == CommandResult { stdout: "{in_one_read} 16000 words a second.\n" }
  })
}

test "a read is too long only beside one at 500 Hz or more" with scenarios {
  with_tool(() => {
    expected = """
       Hz  words  bursts             variables
      500      3  0x2004+1           current
       10      8  0x4000+3 0x4000+1  uptime

      The reads need 1580 of the port's 4000 words a second.
      {too_long} uptime

      """
    expect run_command("plan - --words 4", input: "current 0x2004 i16 500\n" + uptime)
      == CommandResult { stdout: expected }
    expect run_command("plan - --words 3", input: "current 0x2004 i16 499.999\n" + uptime).stdout
      .ends_with("{little_room}\n")
  })
}

test "a slow variable that shares a faster read isn't too long, even if there's no room"
    with scenarios {
  with_tool(() => {
    list = two_fast + "shared 0x2006 i16 10\nalone 0x4010 u8 10"
    expect run_command("plan - --words 5", input: list).stdout
      .ends_with("{too_many}\n{too_long} alone\n")
  })
}
