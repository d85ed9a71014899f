// The reads that `plan` shows.
import server/scenarios { CommandResult, run_command }
import ../lists { current, three_angles, two_angles, two_fast, uptime }
import ../main { misses_in, with_tool }

test "plan shows the bursts and what they cost" with scenarios {
  with_tool(() => {
    expected = """
        Hz  words  bursts             variables
        50     10  0x1000+5 0x1000+1  base shoulder
      12.5      3  0x4010+1           gripper

      The reads need 537.5 of the port's 12000 words a second.

      """
    expect run_command("plan arm") == CommandResult { stdout: expected }
  })
}

test "wide values share a read wherever the fast variables leave room for it" with scenarios {
  with_tool(() => {
    alone = """
      Hz  words  bursts             variables
      10     12  0x1000+7 0x1000+1  base shoulder elbow

      The reads need 120 of the port's 12000 words a second.

      """
    expect run_command("plan -", input: three_angles) == CommandResult { stdout: alone }

    beside_one = """
        Hz  words  bursts             variables
      1000      3  0x2004+1           current
        10     12  0x1000+7 0x1000+1  base shoulder elbow

      The reads need 3120 of the port's 12000 words a second.

      """
    expect run_command("plan -", input: current + three_angles)
      == CommandResult { stdout: beside_one }

    beside_two = """
        Hz  words  bursts                      variables
      1000      3  0x1034+1                    speed
      1000      3  0x2004+1                    current
        11     10  0x1000+1 0x1014+2 0x1000+1  elbow
        10     10  0x1000+5 0x1000+1           base shoulder
        10      8  0x4000+3 0x4000+1           uptime

      The reads need 6290 of the port's 12000 words a second.

      """
    list = two_fast + two_angles + "elbow 0x1014 f64 11 0x1000\n" + uptime
    expect run_command("plan -", input: list) == CommandResult { stdout: beside_two }

    on_a_wide_port = """
        Hz  words  bursts             variables
      1000      3  0x1034+1           speed
      1000      3  0x2004+1           current
        10     12  0x1000+7 0x1000+1  base shoulder elbow

      The reads need 6120 of the port's 32000 words a second.

      """
    expect run_command("plan - --words 32", input: two_fast + three_angles)
      == CommandResult { stdout: on_a_wide_port }
  })
}

test "slower variables are read apart if their shared read would shut out a 1000 Hz one"
    with scenarios {
  with_tool(() => {
    list = """
      parts  0x400c  u32  1000
      step   0x4010  u8   1000
      c2     0x2008  i16  1000
      c5     0x200e  i16  1000
      c1     0x2006  i16  400
      s2     0x103c  f32  400
      s5     0x1048  f32  400

      """
    stdout = """
        Hz  words  bursts    variables
      1000      5  0x2004+3  c2 c5 c1
      1000      4  0x400c+2  parts step
       400      3  0x103c+1  s2
       400      3  0x1048+1  s5

      The reads need 11400 of the port's 12000 words a second.
      That leaves little room, so samples may be missed.

      """
    expect run_command("plan -", input: list) == CommandResult { stdout }
    expect misses_in(run_command("plot - --for 10s", input: list).stdout) == List.filled(7, 0)

    // A value that's too long even alone costs a few samples, and doesn't excuse the other
    // thousands.
    with_long = run_command("plot - --for 10s", input: list + "base 0x1004 f64 1 0x1000").stdout
    expect misses_in(with_long).sum() < 100
  })
}
