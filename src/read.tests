import ./value { Kind }

test route_by {
  none, [4, 5], 2 => [4, 5]
  none, [4, 7], 2 => [4, 5, 6, 7]
  none, [4, 8], 2 => [4, 8]
  none, [4, 6], 0 => [4, 6]
  3, [4, 5], 2    => [3, 4, 5, 3]
  7, [4, 5], 2    => [7, 4, 5, 6, 7]
  5, [4, 6], 2    => [5, 4, 5, 6, 5]
  4, [4], 2       => [4, 4, 4]
  90, [4, 5], 2   => [90, 4, 5, 90]
}

test "a read goes through a gap unless that takes more ticks" {
  expect route(0, [3, 4], Link { allowance: 12, setup: 2 }) == [0, 1, 2, 3, 4, 0]
  expect route(0, [3, 4], Link { allowance: 5, setup: 2 }) == [0, 1, 2, 3, 4, 0]
  expect route(0, [3, 4], Link { allowance: 4, setup: 2 }) == [0, 3, 4, 0]
  expect route(0, [5, 6], Link { allowance: 8, setup: 6 }) == [0, 5, 6, 0]
}

test cost {
  [4, 5], 2       => 4
  [3, 4, 5, 3], 2 => 8
  [4, 4, 4], 1    => 6
}

test spill {
  [3, 4, 5, 3], 8, 2 => 0
  [3, 4, 5, 3], 7, 2 => 3
  [3, 4, 5, 3], 5, 2 => 3
  [3, 4, 5, 3], 4, 2 => 6
  [3, 4, 5, 3], 2, 2 => 8
}

fn member_at(at: Size, address: memory.Address, kind: Kind, counter: Word?) -> Member {
  Member { index: 0, variable: Variable { name: "v", address, kind, rate: 1, counter }, at }
}

test "a wide value is kept only if its counter stayed even and the same" {
  wide = member_at(1, 4, :u64, 0)
  expect wide.value([6, 1, 2, 6]) == 0x2_0000_0001
  expect wide.value([6, 1, 2, 7]) is none
  expect wide.value([6, 1, 2, 8]) is none
  expect wide.value([7, 1, 2, 7]) is none
  expect wide.value([0xffff_fffe, 1, 2, 0]) is none
}

test "a value with no counter is kept even if its neighbor is discarded" {
  expect member_at(1, 4, :u32, none).value([6, 1, 2, 8]) == 1
}

test "every type is read from every alignment" (a: u32, b: u32, c: u32) {
  bytes = concat([a.le_bytes(), b.le_bytes(), c.le_bytes()])
  for kind in Kind.all {
    for offset in 0..4 {
      bits = member_at(1, 4 + offset, kind, 0).value([0, a, b, c, 0]) else panic("it's undisturbed")
      expect bits.le_bytes()[..kind.bytes] == bytes[offset..offset + kind.bytes]
    }
  }
}

test "a read has to fetch the whole value, with its counter on both sides" {
  wide = member_at(1, 4, :u64, 0)
  expect is_covered(wide, [0, 1, 2, 0])
  expect not is_covered(wide, [0, 1, 2])
  expect not is_covered(wide, [0, 1])
  expect not is_covered(wide, [0, 1, 3, 0])
  expect not is_covered(wide, [9, 1, 2, 0])
  expect not is_covered(wide, [0, 1, 2, 9])
  expect not is_covered(member_at(0, 4, :u32, 1), [1, 1])
}
