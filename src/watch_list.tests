test "reads variables, and skips comments and blank lines" {
  text = "# arm\r\n\r\nangle\t0x1004 f64 50 0X1000  # wide\r\n  grip 4099 u8 0.5"
  expect parse(text) == [
    Variable { name: "angle", address: 0x1004, kind: :f64, rate: 50_000, counter: 0x400 },
    Variable { name: "grip", address: 0x1003, kind: :u8, rate: 500, counter: none },
  ]
}

fn problem_with(line: Str) -> Problem? {
  _ = parse(line) catch e { return e.problem }
  none
}

test problem_with {
  "a 0 u8"                      => :wrong_fields
  "a 0 u8 1 4 8"                => :wrong_fields
  "a\u{1b}[2J 0 u8 1"           => :bad_name
  "a 0x10000 u8 1"              => :bad_address
  "a -4 u8 1"                   => :bad_address
  "a 0x u8 1"                   => :bad_address
  "a 0xffffffffffffffffff u8 1" => :bad_address
  "a 0 real 1"                  => :bad_type
  "a 0 u8 0"                    => :bad_rate
  "a 0 u8 1001"                 => :bad_rate
  "a 8 u64 1 2"                 => :bad_counter
  "a 8 u64 1 0x10000"           => :bad_counter
  "a 0xfffc u64 1 0"            => :past_the_end
  "a 0xfff8 u64 1 0"            => none
  "a 0xffff u8 1"               => none
  "a 8 f64 1"                   => :needs_counter
  "a 3 u16 1"                   => :needs_counter
  "a 1 u16 1"                   => none
}

test "a problem comes with its line's number" {
  expect parse("a 0 u8 1\n\nb 0 u8\n") fails BadLine { number: 3, problem: :wrong_fields }
}

test "a value that's unaligned can lie in three words" {
  wide = parse("a 7 i64 1 0")[0]
  expect wide.first_word() == 1 and wide.last_word() == 3
}

table Ending | text: Str {
  lf         | "\n"
  cr_lf      | "\r\n"
  cr         | "\r"
}

type Entry { has_variable: Bool, has_comment: Bool, ending: Ending }

test "each line is read and counted, however it and the others end" (entries: List<Entry>) {
  var text = "", names = List<Text>(), count = 0
  for entry in entries {
    var line = ""
    if entry.has_variable {
      names.push("v{count}")
      line.add("v{count} 0 u8 1")
    }

    if entry.has_comment { line.add("# note") }

    // An LF straight after a CR is the rest of that line's end.
    if not (text.ends_with("\r") and line.is_empty() and entry.ending is :lf) { count += 1 }
    text.add(line + entry.ending.text)
  }

  expect parse(text).map(variable => variable.name) == names
  expect parse(text + "wrong") fails BadLine { number: count + 1, problem: :wrong_fields }
}
