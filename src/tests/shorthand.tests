// Short ways to write the values that several modules' tests need.
import ../fraction { Fraction }
import ../length { Length }
import ../runs { Run }

pub fn mm(amount: Int, parts: Int = 1) -> Length { Length { mm: Fraction(amount, parts) } }

pub fn run(first: Fraction, last: Fraction, interval: Fraction = Fraction(1)) -> Run {
  Run.of(first, last, interval) else panic("the test's run is valid")
}
