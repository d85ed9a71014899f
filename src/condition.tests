// Shows a condition's name, sign and level, with a bar between them.
fn parts(text: Str) -> Text? {
  condition = try parse(text)
  Numeral { is_negative, whole, fraction } = condition.numeral
  "{condition.name}|{condition.sign.symbol}|{if is_negative { "-" } else { "" }}{whole}.{fraction}"
}

test parts {
  "current>4400"      => "current|>|4400.0"
  " base  <=  -12.5 " => "base|<=|-12.5"
  "a!=+007"           => "a|!=|007.0"
  "arm->speed>5"      => "arm->speed|>|5.0"
  "a<b>=1"            => "a<b|>=|1.0"
  "a! =1"             => "a!|=|1.0"
  "a==1"              => "a=|=|1.0"
  "電流<1"            => "電流|<|1.0"
}

test "a malformed condition is refused" {
  for text in ["", "a", "a 1", "a!1", ">1", " >= 1", "a>", "a>1>", "arm->speed"] {
    expect parse(text) is none
  }

  for level in ["-", "b", "1.", ".5", "1.2.3", "1e3", "0x10", "inf", "nan", "-+1", "- 1", "1 2"] {
    expect parse("a>{level}") is none
  }
}

// The signs with which the value in these bits meets a level.
fn signs_met(kind: Kind, bits: u64, level: Str) -> Text {
  ["<", "<=", "=", "!=", ">=", ">"]
    .filter(sign => {
      condition = parse("a{sign}{level}") else panic("the level is well formed")
      condition.threshold(kind).is_met_by(kind.level(bits))
    })
    .join(" ")
}

const below = "< <= !="
const equal = "<= = >="
const above = "!= >= >"

test "an integer is compared exactly, however long the level is" {
  (top, bottom) = (u64.max_value(), u64(1) << 63)
  expect signs_met(:u64, top, "18446744073709551615") == equal
  expect signs_met(:u64, top, "18446744073709551614.999999999999999999999") == above
  expect signs_met(:u64, top, "18446744073709551615.000000000000000000001") == below
  expect signs_met(:u64, top, "18446744073709551616") == below
  expect signs_met(:u64, top, "9".repeat(400)) == below
  expect signs_met(:i64, bottom, "-9223372036854775808.000") == equal
  expect signs_met(:i64, bottom, "-9223372036854775807.5") == below
  expect signs_met(:i64, bottom, "-" + "9".repeat(400)) == above
  expect signs_met(:u8, 7, "0".repeat(400) + "7") == equal
  expect signs_met(:u8, 0, "-0") == equal
  expect signs_met(:u8, 0, "-0.1") == above
  expect signs_met(:u8, 255, "-1") == above
  expect signs_met(:i8, 255, "255") == below
}

test "small integers compare as their tenths do" (number: i8) {
  for tenths in 10 * Int(number) - 25..=10 * Int(number) + 25 {
    level = "{if tenths < 0 { "-" } else { "" }}{tenths.abs() / 10}.{tenths.abs() % 10}"
    difference = 10 * Int(number) - tenths
    expected = if difference < 0 { below } else if difference > 0 { above } else { equal }
    expect signs_met(:i8, u64.wrap(number), level) == expected
  }
}

test "a float is compared unrounded, with the nearest value of its own type" {
  expect signs_met(:f32, 0x3dcc_cccd, "0.1") == equal
  expect signs_met(:f32, 0x3dcc_ccce, "0.1") == above
  expect signs_met(:f64, F64(-0.1).bits(), "-0.1") == equal
  expect signs_met(:f64, F64(29.9660001).bits(), "29.966") == above

  // By way of an f64, this level would be a tie, and would round down to 1.
  expect signs_met(:f32, 0x3f80_0001, "1.00000005960464477539062500001") == equal
}

test "a NaN meets no condition, the zeros are equal, and an infinity is beyond any level" {
  huge = "9".repeat(400)
  expect signs_met(:f32, each(0x7fc0_0000, 0xffff_ffff), "0") == ""
  expect signs_met(:f64, 0x7ff8_0000_0000_0000, "0") == ""
  expect signs_met(:f32, 0x8000_0000, "0") == equal
  expect signs_met(:f64, 0, "-0") == equal
  expect signs_met(:f32, 0x7f80_0000, huge) == above
  expect signs_met(:f32, 0x7f7f_ffff, huge) == equal
  expect signs_met(:f64, 0xfff0_0000_0000_0000, "-{huge}") == below
}
