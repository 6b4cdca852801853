test "a range is accepted just when counting lands on its last size" {
  for first in -4..=4 {
    for last in -4..=8 {
      for interval in -1..=5 {
        lands = interval > 0 and last >= first and (last - first) % interval == 0
        made = Run.of(Fraction(first, 6), Fraction(last, 6), Fraction(interval, 6))
        expect (made is not none) == lands
      }
    }
  }
}
