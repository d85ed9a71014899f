test "a line is cut anywhere but inside a whole piece" {
  line = Line { pieces: [:cuttable("電流"), :whole(" 4780"), :cuttable("!")] }
  expect [0, 3, 4, 8, 9, 10].map(columns => line.cut_to(columns))
    == ["", "電", "電流", "電流", "電流 4780", "電流 4780!"]
  expect line.fits_in(10) and not line.fits_in(9)
}
