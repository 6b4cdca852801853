part of fittings

pub proof fn Fittings.stay_above_0(self, size: Fraction, larger: Fraction) {
  require at_most(size, larger), @are_above_0(size)
  claim @are_above_0(larger)

  start = @base_size.value()
  ratio.shifted_order(size.value(), larger.value(), start)
  ratio.stretch_order(size.value().minus(start), larger.value().minus(start), @step.mm.value())
  prove every base, _ in @labels { @girth_mm(base, larger).top > 0 } by {
    ratio.shifted_order(@growth_mm(size), @growth_mm(larger), base.value())
    ratio.stays_positive(@girth_mm(base, size), @girth_mm(base, larger))
  }
}

// If the nearest fitting is more than 5 mm from the girth, they all are.
proof fn Fittings.nearest_is_far(
  self,
  low: Fraction,
  high: Fraction,
  size: Fraction,
  girth: Length,
) {
  require @beats_the_rest(low, high, size, girth)
  require @misfit(low, size, girth).equals(@misfit(high, size, girth))
  claim if not @is_within_5_mm(low, size, girth) { @is_far_from_all(size, girth) }

  prove every other: Fraction {
    if @labels.has(other) and @is_within_5_mm(other, size, girth) {
      @is_within_5_mm(low, size, girth)
    }
  } by {
    ratio.order_chains(@misfit(low, size, girth), @misfit(other, size, girth), ratio.whole(5))
  }
}

// In the rest, `exact` is the girth taken back from `size` to the base size. Each turns a fact
// about the base size into one about `size`.

proof fn Fittings.misfit_in_size(
  self,
  size: Fraction,
  girth: Length,
  exact: Fraction,
  base: Fraction,
) {
  require exact.equals(girth.mm.value().minus(@growth_mm(size)))
  claim @girth_mm(base, size).at_most(girth.mm.value()) == at_most(base, exact)
  claim girth.mm.value().at_most(@girth_mm(base, size)) == at_most(exact, base)
  claim @misfit(base, size, girth).equals(choices.distance(exact, base))
  claim @is_within_5_mm(base, size, girth) == choices.distance(exact, base).at_most(ratio.whole(5))

  ratio.moved_shift(exact.value(), girth.mm.value(), base.value(), @growth_mm(size))
  ratio.stretch_gap(
    girth.mm.value(),
    @girth_mm(base, size),
    exact.value(),
    base.value(),
    ratio.whole(1),
  )
  ratio.same_order(
    @misfit(base, size, girth),
    ratio.whole(5),
    choices.distance(exact, base),
    ratio.whole(5),
  )
}

proof fn Fittings.nearness_in_size(
  self,
  size: Fraction,
  girth: Length,
  exact: Fraction,
  a: Fraction,
  b: Fraction,
) {
  require exact.equals(girth.mm.value().minus(@growth_mm(size)))
  claim @misfit(a, size, girth).at_most(@misfit(b, size, girth))
    == choices.distance(exact, a).at_most(choices.distance(exact, b))
  claim @misfit(b, size, girth).at_most(@misfit(a, size, girth))
    == choices.distance(exact, b).at_most(choices.distance(exact, a))

  @misfit_in_size(size, girth, exact, a)
  @misfit_in_size(size, girth, exact, b)
  ratio.same_order(
    @misfit(a, size, girth),
    @misfit(b, size, girth),
    choices.distance(exact, a),
    choices.distance(exact, b),
  )
}

proof fn Fittings.reach_in_size(
  self,
  size: Fraction,
  girth: Length,
  exact: Fraction,
  bases: Choices,
  tolerance: Fraction,
  end: Fraction,
) {
  require exact.equals(girth.mm.value().minus(@growth_mm(size))), tolerance.equals(ratio.whole(5))
  require every base: Fraction { bases.offers(base) == @labels.has(base) }
  claim @reaches(end, size, girth) == bases.is_in_reach(end, exact, tolerance)

  overhang = choices.distance(exact, end)
  twice = @misfit(end, size, girth).times(ratio.whole(2))
  @misfit_in_size(size, girth, exact, end)
  ratio.same_order(overhang, tolerance.value(), overhang, ratio.whole(5))
  prove every other: Fraction {
    twice.at_most(choices.distance(end, other)) == choices.is_within_half(exact, end, other)
  } by {
    gap = choices.distance(end, other)
    ratio.same_order(twice, gap, overhang.times(ratio.whole(2)), gap)
  }
}

proof fn Fittings.fit_in_size(
  self,
  size: Fraction,
  girth: Length,
  exact: Fraction,
  bases: Choices,
  tolerance: Fraction,
  fit: Fit,
) {
  (low, high) = (choices.named_choices(fit).0, choices.named_choices(fit).1)

  require exact.equals(girth.mm.value().minus(@growth_mm(size))), tolerance.equals(ratio.whole(5))
  require every base: Fraction { bases.offers(base) == @labels.has(base) }
  require every other: Fraction {
    if bases.offers(other) { choices.names_or_beats(fit, exact, other) }
  }

  claim @beats_the_rest(low, high, size, girth)
  claim @is_below_all(size, girth) == bases.are_all_above(exact)
  claim @is_above_all(size, girth) == bases.are_all_below(exact)
  claim @reaches(low, size, girth) == bases.is_in_reach(low, exact, tolerance)
  claim @is_within_5_mm(low, size, girth) == choices.distance(exact, low).at_most(ratio.whole(5))
  claim @misfit(low, size, girth).equals(@misfit(high, size, girth))
    == choices.distance(exact, low).equals(choices.distance(exact, high))

  @reach_in_size(size, girth, exact, bases, tolerance, low)
  @misfit_in_size(size, girth, exact, low)
  @nearness_in_size(size, girth, exact, low, high)
  prove every base: Fraction {
    @girth_mm(base, size).at_most(girth.mm.value()) == at_most(base, exact)
      and girth.mm.value().at_most(@girth_mm(base, size)) == at_most(exact, base)
  } by {
    @misfit_in_size(size, girth, exact, base)
  }

  prove every other: Fraction {
    if @labels.has(other) and other != low and other != high {
      not @misfit(other, size, girth).at_most(@misfit(low, size, girth))
    }
  } by {
    fraction.equal_by_value(other, low)
    fraction.equal_by_value(other, high)
    @nearness_in_size(size, girth, exact, low, other)
  }
}
