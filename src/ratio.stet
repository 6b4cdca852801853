// Rational numbers for claims to speak of. Nothing here runs, and nothing is ever reduced.

pub spec data Ratio { top: Int, bottom: Int } where bottom > 0

pub spec fn whole(number: Int) -> Ratio { Ratio { top: number, bottom: 1 } }

pub spec fn Ratio.equals(self, other: Ratio) -> Bool { @top * other.bottom == other.top * @bottom }
pub spec fn Ratio.at_most(self, other: Ratio) -> Bool { @top * other.bottom <= other.top * @bottom }

// Whether there's no way to write the same number with a smaller bottom.
pub spec fn Ratio.is_lowest(self) -> Bool {
  opaque

  every other: Ratio {
    if @equals(other) { @bottom <= other.bottom }
  }
}

pub spec fn Ratio.plus(self, other: Ratio) -> Ratio {
  Ratio { top: @top * other.bottom + other.top * @bottom, bottom: @bottom * other.bottom }
}

pub spec fn Ratio.minus(self, other: Ratio) -> Ratio {
  Ratio { top: @top * other.bottom - other.top * @bottom, bottom: @bottom * other.bottom }
}

pub spec fn Ratio.times(self, other: Ratio) -> Ratio {
  Ratio { top: @top * other.top, bottom: @bottom * other.bottom }
}

pub spec fn Ratio.over(self, divisor: Ratio) -> Ratio {
  require divisor.top > 0

  Ratio { top: @top * divisor.bottom, bottom: @bottom * divisor.top }
}

pub spec fn Ratio.distance(self, other: Ratio) -> Ratio {
  if other.at_most(self) { @minus(other) } else { other.minus(self) }
}

pub spec fn Ratio.floor(self) -> Int { @top.floor_div(@bottom) }

pub proof fn floor_order(number: Int, a: Ratio) {
  claim whole(number).at_most(a) == (number <= a.floor())
}

pub proof fn same_floor(a: Ratio, b: Ratio) {
  require a.equals(b)
  claim a.floor() == b.floor()

  order_chains(whole(a.floor()), a, b)
  order_chains(whole(b.floor()), b, a)
}

pub proof fn same_sign(a: Ratio, b: Ratio) {
  require a.equals(b)
  claim (a.top > 0) == (b.top > 0)
}

pub proof fn shifted_order(a: Ratio, b: Ratio, shift: Ratio) {
  claim shift.plus(a).at_most(shift.plus(b)) == a.at_most(b)
  claim a.minus(shift).at_most(b.minus(shift)) == a.at_most(b)
}

pub proof fn stays_positive(a: Ratio, larger: Ratio) {
  require a.top > 0, a.at_most(larger)
  claim larger.top > 0
}

pub proof fn order_chains(a: Ratio, b: Ratio, c: Ratio) {
  require a.at_most(b), b.at_most(c)
  claim a.at_most(c)
}

pub proof fn outside_radius(center: Ratio, radius: Ratio, low: Ratio, high: Ratio, a: Ratio) {
  require low.equals(center.minus(radius)), high.equals(center.plus(radius))
  claim radius.at_most(center.distance(a)) == (a.at_most(low) or high.at_most(a))

  // Each bound is swapped for the sum or the difference that it equals.
  same_order(a, low, a, center.minus(radius))
  same_order(a, high, a, center.plus(radius))
}

pub proof fn further_above(center: Ratio, radius: Int, a: Ratio, larger: Ratio) {
  require a.at_most(larger), not a.at_most(center), not a.distance(center).at_most(whole(radius))
  claim not larger.at_most(center) and not larger.distance(center).at_most(whole(radius))

  shifted_order(a, larger, center)
  if larger.at_most(center) { order_chains(a, larger, center) }
}

// Each of these swaps the operands `a` and `b` for `c` and `d`, which have the same values.

pub proof fn same_order(a: Ratio, b: Ratio, c: Ratio, d: Ratio) {
  require a.equals(c), b.equals(d)
  claim a.at_most(b) == c.at_most(d)
  claim b.at_most(a) == d.at_most(c)
}

pub proof fn same_sum(sum: Ratio, a: Ratio, b: Ratio, c: Ratio, d: Ratio) {
  require sum.equals(a.plus(b)), a.equals(c), b.equals(d)
  claim sum.equals(c.plus(d))
}

pub proof fn same_difference(difference: Ratio, a: Ratio, b: Ratio, c: Ratio, d: Ratio) {
  require difference.equals(a.minus(b)), a.equals(c), b.equals(d)
  claim difference.equals(c.minus(d))
}

pub proof fn same_distance(distance: Ratio, a: Ratio, b: Ratio, c: Ratio, d: Ratio) {
  require distance.equals(a.distance(b)), a.equals(c), b.equals(d)
  claim distance.equals(c.distance(d))

  same_order(a, b, c, d)
}

pub proof fn same_product(product: Ratio, a: Ratio, b: Ratio, c: Ratio, d: Ratio) {
  require product.equals(a.times(b)), a.equals(c), b.equals(d)
  claim product.equals(c.times(d))
}

pub proof fn same_quotient(quotient: Ratio, a: Ratio, b: Ratio, c: Ratio, d: Ratio) {
  require b.top > 0, d.top > 0, quotient.equals(a.over(b)), a.equals(c), b.equals(d)
  claim quotient.equals(c.over(d))
}

// Each of these moves an operand to the other side of an equation.

pub proof fn undo_sum(sum: Ratio, a: Ratio, b: Ratio) {
  require sum.equals(a.plus(b))
  claim sum.minus(a).equals(b) and sum.minus(b).equals(a)
}

pub proof fn undo_difference(difference: Ratio, a: Ratio, b: Ratio) {
  require difference.equals(a.minus(b))
  claim b.plus(difference).equals(a)
}

pub proof fn undo_quotient(quotient: Ratio, a: Ratio, b: Ratio) {
  require b.top > 0, quotient.equals(a.over(b))
  claim quotient.times(b).equals(a)
}

// Each of these is about stretching by a factor that's above 0.

pub proof fn stretch_order(a: Ratio, b: Ratio, factor: Ratio) {
  require factor.top > 0
  claim a.times(factor).at_most(b.times(factor)) == a.at_most(b)
}

// If the gap from `b` to `a` is the gap from `d` to `c` stretched, they're in the same order.
pub proof fn stretch_gap(a: Ratio, b: Ratio, c: Ratio, d: Ratio, factor: Ratio) {
  require factor.top > 0, a.minus(b).equals(c.minus(d).times(factor))
  claim a.at_most(b) == c.at_most(d) and b.at_most(a) == d.at_most(c)
  claim a.distance(b).equals(c.distance(d).times(factor))
}

// Each of these leaves the gap between `a` and `b` as it was, or stretches it.

pub proof fn shifted_gap(a: Ratio, b: Ratio, shift: Ratio) {
  claim shift.plus(a).minus(shift.plus(b)).equals(a.minus(b))
  claim a.minus(shift).minus(b.minus(shift)).equals(a.minus(b))
}

// Taking a shift off `a` leaves the same gap as adding it to `b`.
pub proof fn moved_shift(shifted: Ratio, a: Ratio, b: Ratio, shift: Ratio) {
  require shifted.equals(a.minus(shift))
  claim a.minus(b.plus(shift)).equals(shifted.minus(b))
}

pub proof fn stretched_gap(a: Ratio, b: Ratio, factor: Ratio) {
  claim a.times(factor).minus(b.times(factor)).equals(a.minus(b).times(factor))
}

pub proof fn equality_chains(a: Ratio, b: Ratio, c: Ratio) {
  require a.equals(b), b.equals(c)
  claim a.equals(c)
}
