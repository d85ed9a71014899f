import ./crowds { SmallAllowance, SmallSetup, Wishes }

// Shows each read as its variables' names and the words that it fetches.
fn planned(list: Str, allowance: debug_port.Allowance = 12) -> List<Text> {
  plan(watch_list.parse(list), Link { allowance, setup: 2 }).map(read => {
    "{read.members.map(member => member.variable.name).join("")} {read.words}"
  })
}

test "nearby variables share a burst, and distant ones don't" {
  expect planned("b 12 u32 50\na 0 u32 50\nc 28 u32 50") == ["ab [0, 1, 2, 3]", "c [7]"]
  expect planned("a 0 u8 50\nb 1 u8 50\nc 2 i16 50") == ["abc [0]"]
}

test "wide values share their counter, even from far apart" {
  expect planned("a 4 f64 50 0\nb 12 f64 50 0") == ["ab [0, 1, 2, 3, 4, 0]"]
  expect planned("a 4 f64 50 0\nb 400 f64 50 0") == ["ab [0, 1, 2, 100, 101, 0]"]
  expect planned("a 4 f64 50 0\nb 12 f64 50 20") == ["a [0, 1, 2, 0]", "b [5, 3, 4, 5]"]
}

test "a slower variable joins a faster read only if that's cheaper" {
  expect planned("a 0 u32 100\nb 8 u32 100\nc 4 u32 1") == ["abc [0, 1, 2]"]
  expect planned("a 0 u32 100\nb 4 u32 50") == ["ab [0, 1]"]
  expect planned("a 0 u32 100\nb 4 u32 1") == ["a [0]", "b [1]"]
}

test "a slower variable doesn't join a read that could skip its periods" {
  expect planned("a 0 u8 100\nb 1 u8 70") == ["a [0]", "b [0]"]
}

test "a read stops growing at a tick's allowance" {
  expect planned("a 0 u32 50\nb 4 u32 50\nc 8 u32 50", allowance: 4) == ["ab [0, 1]", "c [2]"]
  expect planned("a 4 f64 50 0\nb 4 u32 50", allowance: 4) == ["ab [0, 1, 2, 0]"]
}

test "every variable is in one read, and merging never costs more" (
  wishes: Wishes,
  payload: SmallAllowance,
  setup: SmallSetup,
) {
  variables = crowds.variables_for(wishes)
  link = crowds.link_for(payload, setup)
  merged = plan(variables, link)
  members = merged.flat_map(read => read.members).sorted_by(member => member.index)
  expect members.map(member => member.variable) == variables
  expect every at, member in members { member.index == at }
  expect load(merged, link) <= variables.sum(variable => load(plan([variable], link), link))
}
