// Scales for the tests' files. A plain scale has six lines, so a graded one has its fittings on
// line 7, and its girth step on line 8.

pub const shipped: Str = embed "../../scales.txt"

pub fn eu_scale(sizes: Str) -> Text {
  "[EU]\nunit = cm\nstart = size 0 at 0\nstep = 2/3\ntoe room = 1 1/3\nsizes = {sizes}\n"
}

pub fn eu_with_a_gap() -> Text {
  eu_scale("18 to 24; 40 to 46")
    + "widths 24 = M: 150 to 160 mm\nwidths 40 = narrow: 200 to 220 mm\n"
}

// A size here is the foot's length in millimeters.
pub fn mm_scale(name: Str, sizes: Str) -> Text {
  "[{name}]\nunit = mm\nstart = size 0 at 0\nstep = 1\ntoe room = 0\nsizes = {sizes}\n"
}

pub fn uk_scale(sizes: Str) -> Text {
  "[UK]\nunit = in\nstart = size 0 at 8 1/3\nstep = 1/3\ntoe room = 2/3\nsizes = {sizes}\n"
}

pub fn graded_uk(cells: Str = "E: 9; F: 9 1/4; G: 9 1/2") -> Text {
  uk_scale("1 to 13 by 1/2") + "fittings 8 = {cells}\ngirth step = 1/4\n"
}

pub fn graded_eu() -> Text {
  eu_scale("36 to 48") + "fittings 42 = 8: 24.5; 6: 235 mm; 7: 24\ngirth step = 5 mm\n"
}

pub fn graded_mm_scale(name: Str, fittings_line: Str) -> Text {
  mm_scale(name, "240 to 280 by 5") + "fittings {fittings_line}\ngirth step = 0.8\n"
}
