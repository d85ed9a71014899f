import ./crowds { Pace }

// What became of a period. A high sample meets the condition, and a low one doesn't.
type Outcome = low | high | missed

// Gives a trigger each period's sample, dated by the period's last tick.
fn trigger_after(outcomes: [Outcome], hold: Hold, pace: Pace) -> Trigger {
  above_99 = condition.parse("a>99") else panic("it's well formed")
  var trigger = Trigger.new(above_99.threshold(:u8), pace.rate, hold)
  for period, outcome in outcomes {
    if outcome is not :missed { trigger.add(sample_of(period, outcome, pace)) }
  }

  trigger
}

fn sample_of(period: Size, outcome: Outcome, pace: Pace) -> Sample {
  tick = Tick(rate.period_start(pace.rate, period + 1) - 1)
  Sample { tick, level: u64(if outcome is :high { 100 + period } else { period }) }
}

// Takes a character for each tick: ^ for a high sample, _ for a low one and a space for a miss.
// Returns the trigger's time, the last low sample's and the misses between.
fn firing(ticks: Str, hold: Hold) -> (Int, Int, Int)? {
  outcomes = ticks.bytes.map(char => match char {
    '^' => Outcome.high
    '_' => Outcome.low
    else => Outcome.missed
  })

  row = try trigger_after(outcomes, hold, :hz_1000).fired()
  (row.start, row.armed_by.tick, row.missed)
}

test firing {
  "", 1             => none
  "^^^", 1          => none
  " ^ ^", 1         => none
  "^^__^_^", 1      => (4, 3, 0)
  "_  ^", 1         => (3, 0, 2)
  "_^^_^^", 3       => none
  "_^^_^^^^", 3     => (4, 3, 0)
  "_^^ ^  ^^^_^", 3 => (7, 0, 3)
}

// The model looks at every place in turn.
fn first_row(outcomes: [Outcome], hold: Hold, pace: Pace) -> Row? {
  for first in 0..outcomes.size - hold + 1 {
    low = outcomes[..first].find_last_where(outcome => outcome is :low) else continue
    if not outcomes[first..first + hold].all(outcome => outcome is :high) { continue }
    return Row {
      start: sample_of(first, :high, pace).tick,
      length: Size(hold),
      armed_by: sample_of(low, :low, pace),
      missed: outcomes[low..first].count(outcome => outcome is :missed),
    }
  }

  none
}

test "after any eight periods, it has fired where a search of them all says" {
  (hold, pace) = (Hold(each(1..5)), each(Pace.hz_1000, Pace.hz_700, Pace.hz_33_3))
  for number in 0..3.pow(8) {
    outcomes = List.filled_by(8, place => Outcome.all[number / 3.pow(place) % 3])
    trigger = trigger_after(outcomes, hold, pace)
    expect trigger.fired() == first_row(outcomes, hold, pace)
    if trigger.fired() is none {
      expect trigger.met == outcomes.count(outcome => outcome is :high)
      expect trigger.unmet == outcomes.count(outcome => outcome is :low)
    }
  }
}
