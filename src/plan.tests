import ./crowds { SmallAllowance, SmallSetup, Wishes }

// Shows each read as its variables' names and the words that it fetches.
fn planned(list: Str, allowance: debug_port.Allowance = 12) -> List<Text> {
  plan(watch_list.parse(list), Link { allowance, setup: 2 }).map(read => {
    "{read.members.map(member => member.variable.name).join("")} {read.words}"
  })
}

test "nearby variables share a burst, and distant ones don't" {
  expect planned("b 12 u32 50\na 0 u32 50\nc 28 u32 50") == ["ab [0, 1, 2, 3]", "c [7]"]
  expect planned("a 0 u8 50\nb 1 u8 50\nc 2 i16 50") == ["abc [0]"]
}

test "wide values share their counter, even from far apart" {
  expect planned("a 4 f64 50 0\nb 12 f64 50 0") == ["ab [0, 1, 2, 3, 4, 0]"]
  expect planned("a 4 f64 50 0\nb 400 f64 50 0") == ["ab [0, 1, 2, 100, 101, 0]"]
  expect planned("a 4 f64 50 0\nb 12 f64 50 20") == ["a [0, 1, 2, 0]", "b [5, 3, 4, 5]"]
}

test "a slower variable joins a faster read only if that's cheaper" {
  expect planned("a 0 u32 100\nb 8 u32 100\nc 4 u32 1") == ["abc [0, 1, 2]"]
  expect planned("a 0 u32 100\nb 4 u32 50") == ["ab [0, 1]"]
  expect planned("a 0 u32 100\nb 4 u32 1") == ["a [0]", "b [1]"]
}

test "a slower variable doesn't join a read that could skip its periods" {
  expect planned("a 0 u8 100\nb 1 u8 70") == ["a [0]", "b [0]"]
}

test "a read stops growing at a tick's allowance" {
  expect planned("a 0 u32 50\nb 4 u32 50\nc 8 u32 50", allowance: 4) == ["ab [0, 1]", "c [2]"]
  expect planned("a 4 f64 50 0\nb 4 u32 50", allowance: 4) == ["ab [0, 1, 2, 0]"]
}

test "a read that's longer than a tick isn't slowed by a variable that would cost no more words" {
  expect planned("a 12 f64 2 0\nb 4 f64 1 0", allowance: 3) == ["a [0, 3, 4, 0]", "b [0, 1, 2, 0]"]
}

// The names in each read, leaving out those of the fast variables, which are all called "f".
fn merged_beside(fast: Str, list: Str, allowance: debug_port.Allowance = 12) -> List<Text> {
  names = planned(fast + list, allowance).map(read => Text(read.cut(' ').0))
  names.filter(name => name != "f")
}

const two_fast = "f 400 u32 1000\nf 800 u32 1000\n"
const three_fast = two_fast + "f 1200 u32 1000\n"
const three_wide = "a 4 f64 10 0\nb 12 f64 10 0\nc 20 f64 10 0\n"
const three_narrow = "a 0 u32 10\nb 4 u32 10\nc 8 u32 10\n"

test "a read stops growing where it would shut out a fast one" {
  expect merged_beside(two_fast, three_wide) == ["ab", "c"]
  expect merged_beside(three_fast, three_narrow) == ["ab", "c"]
  expect merged_beside("f 400 u32 1000\nf 800 u32 990\n", three_wide) == ["ab", "c"]
}

test "a read may count on the ticks that an urgent one often skips" {
  expect merged_beside("f 400 u32 1000\nf 800 u32 600\n", three_wide) == ["abc"]
}

test "a slower variable lengthens a fast read only if the others still fit" {
  expect merged_beside(two_fast, "s 404 u32 500\na 4 f64 10 0") == ["fs", "a"]
  expect merged_beside(two_fast, "s 404 u32 500\nc 20 f64 10 0") == ["s", "c"]
  expect merged_beside(three_fast, "s 404 u32 500") == ["fs"]
}

test "values that are too long even alone share a read only if it harms nobody else" {
  expect merged_beside(three_fast, "a 4 f64 10 0\nb 12 f64 10 0") == ["ab"]
  expect merged_beside(two_fast, three_wide, allowance: 11) == ["a", "b", "c"]
  expect merged_beside(two_fast, "a 20 f64 10 0\nb 24 u32 10 0", allowance: 10) == ["ab"]
  expect merged_beside(two_fast, "a 4 f64 20 0\nb 4 u32 10 0", allowance: 10) == ["a", "b"]
}

test "reads stay long if short ones would overload the port" {
  expect merged_beside(three_fast, three_narrow.replace(" 10", " 400")) == ["abc"]
}

test "variables are read alone if only that leaves room" {
  list = "a 0 u32 500\nb 12 u32 500\nc 24 u32 500\nd 80 u32 500"
  expect merged_beside(two_fast, list) == ["a", "b", "c", "d"]
}

// The slower variable has to share a 1000 Hz read, or the port would be overloaded.
const nine_fast_words =
  "f 400 u32 1000\nf 404 u32 1000\nf 800 u32 1000\nf 804 u32 1000\nf 808 u32 400\n"

test "only the slower reads that shut out a 1000 Hz one are taken apart" {
  list = "a 0 u32 400\nb 12 u32 400\nc 40 u8 150\nd 41 u8 150"
  expect merged_beside(nine_fast_words, list) == ["ff", "fff", "a", "b", "cd"]
}

test "a read above 500 Hz is taken apart too, if it shuts out a 1000 Hz one" {
  list = "f 400 u32 1000\nf 800 u32 1000\nf 804 u32 1000\na 0 u32 520\nb 12 u32 520\nc 24 u32 520"
  expect merged_beside("", list) == ["ff", "a", "b", "c"]
}

test "every variable is in one read, and merging never costs more" (
  wishes: Wishes,
  payload: SmallAllowance,
  setup: SmallSetup,
) {
  variables = crowds.variables_for(wishes)
  link = crowds.link_for(payload, setup)
  merged = plan(variables, link)
  members = merged.flat_map(read => read.members).sorted_by(member => member.index)
  expect members.map(member => member.variable) == variables
  expect every at, member in members { member.index == at }
  expect load.needed(merged, link)
    <= variables.sum(variable => load.needed(plan([variable], link), link))
}
