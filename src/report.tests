import ./scale_file
import ./tests/shorthand { mm }

// A size here is the foot's length in centimeters.
const chart = """
  [A]
  unit = cm
  start = size 0 at 1
  step = 1
  toe room = 1
  sizes = 20 to 30 by 1/2
  widths 25 = E: 22 to 23; F: 23 to 24; G: 25 to 26
  widths 25 1/2 = E: 23 to 24
  """

// Returns the rows below the header, with a bar between cells.
fn rows(length: Length, girth: Length? = none) -> List<Text> {
  scale = scale_file.parse(chart)[0]
  rows_for(scale, Measurements { feet: :one(length), girth }).map(cells => cells.join("|"))
}

expect rows(mm(251), mm(235)) == ["A|25|25 1/10|F"]

test "each size of a tie gets its own width" {
  expect rows(mm(505, 2), mm(235)) == ["A|25 (tie)|25 1/4|F", "A|25 1/2 (tie)|25 1/4|E"]
}

test "without a width, the size is still given, and so is the reason" {
  expect rows(mm(250)) == ["A|25|25|none: no girth was given"]
  expect rows(mm(260), mm(235)) == ["A|26|26|none: the table has no row for size 26"]
  expect rows(mm(250), mm(219)) == ["A|25|25|none: the girth is below every width in size 25"]
  expect rows(mm(250), mm(261)) == ["A|25|25|none: the girth is above every width in size 25"]
  expect rows(mm(250), mm(230)) == ["A|25|25|none: the table gives E and F for this girth"]
  expect rows(mm(250), mm(245))
    == ["A|25|25|none: the girth falls in a gap between widths in size 25"]
}

test "every label of an ambiguous girth is listed" {
  scale = scale_file.parse(chart + "\nwidths 24 to 26 = H: 23")[0]
  expect width_text(scale, Fraction(25), mm(230))
    == "none: the table gives E and F and H for this girth"
}

test "a label is the same one however its accents were typed" {
  pasted = "\nwidths 26 = tr\u{e8}s large: 25 to 26\nwidths 26 to 27 = tre\u{300}s large: 26 to 27"
  scale = scale_file.parse(chart + pasted)[0]
  expect width_text(scale, Fraction(26), mm(260)) == "tr\u{e8}s large"
}

test "an invisible character makes a label a different one" {
  scale = scale_file.parse(chart + "\nwidths 26 = E: 26; E\u{200b}: 26")[0]
  expect width_text(scale, Fraction(26), mm(260))
    == "none: the table gives E and E\u{200b} for this girth"
}

test "a row for a size that isn't on offer is accepted, and changes nothing" {
  foot = Measurements { feet: :one(mm(each(300, 310))), girth: mm(260) }
  expect sizes_for(scale_file.parse(chart + "\nwidths 31 = E: 26"), foot)
    == sizes_for(scale_file.parse(chart), foot)
}

test "a foot that's off the scale gets no size" {
  expect rows(mm(100)) == ["A|too short: sizes start at 20|10|none: no size fits"]
  expect rows(mm(400)) == ["A|too long: sizes end at 30|40|none: no size fits"]
}

test "the whole report" {
  expected = """
    Foot length: 254 mm (10 in)
    Girth: 235 mm (9 32/127 in)

    Scale  Size    Exact size  Width
    A      25 1/2  25 2/5      E

    """
  foot = Measurements { feet: :one(mm(254)), girth: mm(235) }
  expect sizes_for(scale_file.parse(chart), foot) == expected
}

// Returns the Size cells that a pair gets if the chart has these sizes.
fn pair_sizes(sizes: Str, left: Str, right: Str) -> List<Text> {
  scale = scale_file.parse(chart.replace("20 to 30 by 1/2", sizes))[0]
  feet = Pair {
    left: Length.parse(left) else panic("the left is a length"),
    right: Length.parse(right) else panic("the right is a length"),
  }

  rows_for(scale, Measurements { feet: :two(feet), girth: none }).map(cells => cells[1])
}

test "a size that's more than 5 mm from the shorter foot says so, and names the foot" {
  expect pair_sizes("20 to 30", "245mm", "251mm") == ["25"]
  expect pair_sizes("20 to 30", "244.9mm", "251mm") == ["25 (5.1 mm too big for the left foot)"]
  expect pair_sizes("20 to 30", "255mm", "254mm")
    == ["25 (tie)", "26 (tie, 6 mm too big for the right foot)"]
}

test "the longer foot has the warning that it would have alone, and equal feet share one" {
  expect pair_sizes("25; 28", "255mm", "257mm") == ["25 (7 mm too small)"]
  expect pair_sizes("25; 28", "25.7cm", "257mm") == ["25 (7 mm too small)"]
  expect pair_sizes("25; 28", "256mm", "257mm")
    == ["25 (7 mm too small, 6 mm too small for the left foot)"]
  expect pair_sizes("24; 25; 28", "257mm", "242mm")
    == ["25 (7 mm too small, 8 mm too big for the right foot)"]
}

test "a shorter foot costs the pair its size only if it's more than 5 mm below the scale" {
  sizes = "20 to 30 by 1/2"
  expect pair_sizes(sizes, "195mm", "195mm") == ["too short: sizes start at 20"]
  expect pair_sizes(sizes, "195mm", "200mm") == ["20"]
  expect pair_sizes(sizes, "194.9mm", "200mm") == ["too short: sizes start at 20 (the left foot)"]
  expect pair_sizes(sizes, "202.5mm", "194mm") == ["too short: sizes start at 20 (the right foot)"]
}

test "if both feet are off a scale, the row speaks of the longer" {
  expect pair_sizes("20 to 30", "100mm", "110mm") == ["too short: sizes start at 20"]
  expect pair_sizes("20 to 30", "100mm", "400mm") == ["too long: sizes end at 30"]
}
