const miss = Mark { has_miss: true }

fn at(level: Level) -> Mark { Mark.of_level(level) }

fn drawn(marks: [Mark], kind: Kind, height: Height) -> List<Text> {
  draw(marks, List.filled(marks.size, false), kind, height).map(line => line.text())
}

test "a ramp runs from corner to corner" {
  expect drawn(List.filled_by(8, level => at(u64(level))), :u8, 2)
    == ["│  ⡠⠊│ 7", "│⡠⠊  │ 0", "└────┘"]
}

test "a step is joined up, unless a sample was missed there" {
  expect drawn([at(0), at(0), at(9), at(9)], :u8, 1) == ["│⣀⠏│ 0 to 9", "└──┘"]
  expect drawn([at(0), at(0), miss, miss, at(9), at(9)], :u8, 1) == ["│⣀ ⠉│ 0 to 9", "└─ ─┘"]
  expect drawn([at(0), at(0), miss.followed_by(at(9)), at(9)], :u8, 1) == ["│⣀⠉│ 0 to 9", "└─ ┘"]
}

test "a flat line is in the middle" {
  expect drawn([at(5), at(5)], :u8, 2) == ["│ │ 5", "│⠉│ 5", "└─┘"]
}

test "columns with no level are told apart on the baseline" {
  odd = Mark { has_non_finite: true }
  expect drawn([miss, miss, odd, odd, Mark {}, Mark {}], :f32, 1) == ["│   │", "└ !·┘"]
}

test "either of a character's columns gives it a notch, which never hides a gap or a !" {
  odd = Mark { has_non_finite: true }
  marks = [at(1), at(1), at(1), miss, odd, at(1), Mark {}, Mark {}]
  pair = each([true, false], [false, true], [true, true])
  notches = List.filled_by(marks.size, column => pair[column % 2])
  lines = draw(marks, notches, :u8, 1).map(line => line.text())
  expect lines == [drawn(marks, :u8, 1)[0], "└┴ !┴┘"]
}

test "a column has dots just if it has a value" (pairs: List<(Mark, Mark)>) {
  lines = drawn(
    pairs.flat_map(((left, right)) => List.filled_by(2, side => [left, right][side])),
    :i64,
    3,
  )
  for cell, (left, right) in pairs {
    var dots = 0
    for line in lines[..3] {
      char = line.char_list()[cell + 1]
      if char != ' ' { dots |= Int(char) - 0x2800 }
    }

    expect ((dots & 0x47) != 0) == (left.levels is not none)
    expect ((dots & 0xb8) != 0) == (right.levels is not none)
    expect (lines[3].char_list()[cell + 1] == ' ') == (left.has_miss or right.has_miss)
  }
}
