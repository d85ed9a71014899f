import ./plan
import ./watch_list

pub const link = Link { allowance: 12, setup: 2 }

// Plans each line of a watch list as a read of its own.
pub fn separately(list: Str) -> List<Read> {
  watch_list.parse(list).flat_map(variable => plan.plan([variable], link))
}

pub const two_fast = "a 400 u32 1000\nb 800 u32 1000\n"

test "a read shuts out the steady reads that don't fit after its spill" {
  reserve = Reserve.new(separately(two_fast), link)
  expect reserve.shut_out_by([0, 1, 2, 3, 4, 0]) == 0
  expect reserve.shut_out_by([0, 1, 2, 3, 4, 5, 6, 0]) == 1
  expect reserve.shut_out_by([0, 7, 8, 9, 10, 11, 12, 0]) == 2
}
