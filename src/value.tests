fn shown(kind: Kind, bits: u64) -> Text { kind.text_of(kind.level(bits)) }

test shown {
  :u8, 0x1234_56ff            => "255"
  :i8, 0x1234_56ff            => "-1"
  :u16, 0xffff_8000           => "32768"
  :i16, 0x0001_8000           => "-32768"
  :u32, 0x1_ffff_ffff         => "4294967295"
  :i32, 0x1_7fff_ffff         => "2147483647"
  :u64, 0xffff_ffff_ffff_ffff => "18446744073709551615"
  :i64, 0x8000_0000_0000_0000 => "-9223372036854775808"
  :f32, 0xffff_ffff_3dcc_cccd => "0.1"
  :f64, 0xc009_21fb_5444_2d18 => "-3.14159"
  :f64, 0x7fef_ffff_ffff_ffff => "1.79769e+308"
  :f32, 0x7f80_0000           => "inf"
}

test "levels are in the order of their values" (a: i32, b: i32, x: F64, y: F64) {
  expect (Kind.i32.level(u64.wrap(a)) < Kind.i32.level(u64.wrap(b))) == (a < b)
  if x < y { expect Kind.f64.level(x.bits()) < Kind.f64.level(y.bits()) }
}

test "integers too large for a float keep their places on the scale" {
  top = u64.max_value()
  expect Kind.u64.fraction(top - 3, top - 4, top) == 0.25
}

test "any three finite floats scale to between 0 and 1" (a: F64, b: F64, c: F64) {
  levels = [a, b, c].map(number => Kind.f64.level(number.bits())).sorted()
  if levels.all(level => Kind.f64.is_finite(level)) {
    expect 0.0 <= Kind.f64.fraction(levels[1], levels[0], levels[2]) <= 1.0
  }
}

test "the widest and narrowest ranges of floats scale" {
  end = each(F64.max_value(), F64.from_bits(1))
  [low, zero, high] = [-end, 0.0, end].map(number => Kind.f64.level(number.bits())) else return
  expect Kind.f64.fraction(zero, low, high) == 0.5
}
