import ./plan
import ./watch_list

// With its counter on both sides, this value's read takes 7 words.
const checked = "a 4 u32 1 0\n"

fn start_for(list: Str, allowance: debug_port.Allowance) -> LateStart {
  link = Link { allowance, setup: 2 }
  LateStart.new(plan.plan(watch_list.parse(list), link), link)
}

fn discarded(take start: LateStart, times: Size) -> LateStart {
  for _ in 0..times { start = start.after_discarded() }
  start
}

test "a lone, long read begins late after 64 discards in a row, and from then on" {
  nearly = discarded(start_for(checked, 6), 63)
  expect nearly is not :on and discarded(nearly, 1) is :on
  expect discarded(nearly.after_kept(), 63) is not :on
  expect discarded(nearly, 1).after_kept() is :on
}

test "a read never begins late if it fits in a tick, or shares the port" {
  start = each(start_for(checked, 7), start_for(checked + "b 400 u32 1", 6))
  expect discarded(start, 100) is not :on
}
