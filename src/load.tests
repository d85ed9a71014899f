import ./fit { link, separately, two_fast }

test "a read that's cut in two pays for a second setup" {
  expect idle_words(separately(two_fast + "c 0 u32 100"), link) == 5_700_000
  expect idle_words(separately(two_fast + "c 4 f64 100 0"), link) == 5_200_000
  expect idle_words(separately(two_fast + "c 20 f64 100 0"), link) == 4_800_000
}

test "there's no room for a read that's too long, too frequent or unable to start" {
  three_fast = two_fast + "c 1200 u32 1000\n"
  expect has_room(separately(three_fast + "d 0 u32 500\ne 40 u32 500"), link)
  expect not has_room(separately(three_fast + "d 0 u32 500\ne 40 u32 500\nf 80 u32 1"), link)
  expect not has_room(separately(three_fast + "d 4 f64 1 0"), link)

  narrow = Link { allowance: 11, setup: 2 }
  expect has_room(separately(three_fast), narrow)
  expect not has_room(separately(three_fast + "d 0 u32 600"), narrow)
}
