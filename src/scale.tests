import ./tests/shorthand { run }

fn inches(numerator: Int, denominator: Int) -> Length {
  Length(Fraction(numerator, denominator), :inch)
}

// The English adult scale, on which the size is three times the foot in inches, less 23.
fn english() -> Scale {
  Scale {
    name: "UK",
    start_size: Fraction(1),
    start_last: inches(26, 3),
    step: inches(1, 3),
    toe_room: inches(2, 3),
    sizes: Choices { runs: [run(Fraction(1), Fraction(15), Fraction(1, 2))] },
    bands: [],
  }
}

expect english().foot_for(Fraction(8)) == inches(31, 3)
expect english().fit(inches(31, 3)) == :nearest(Fraction(8))
expect english().fit(inches(125, 12)) == :tie(Fraction(8), Fraction(17, 2))

test "a tie is still exact when the foot is measured in another unit" {
  expect english().fit(Length(Fraction(26035, 100), :millimeter))
    == :tie(Fraction(15, 2), Fraction(8))
}

test "matches the published formula, both ways" (hundredths: u16) {
  foot = inches(hundredths, 100)
  size = Fraction(3 * Int(hundredths) - 2300, 100)
  expect english().exact_size(foot) == size
  expect english().foot_for(size) == foot
}

test "the end sizes reach a twelfth of an inch outward, and no further" {
  hair = Fraction(1, Int.max_value())
  (shortest, longest) = (inches(95, 12), inches(153, 12))
  expect english().fit(shortest) == :nearest(Fraction(1))
  expect english().fit(Length { mm: shortest.mm.minus(hair) }) == :too_low(Fraction(1))
  expect english().fit(longest) == :nearest(Fraction(15))
  expect english().fit(Length { mm: longest.mm.plus(hair) }) == :too_high(Fraction(15))
}
