part of scale

// Works back from a size to its foot.
proof fn Scale.undo_sizing(self, size: Ratio, foot: Ratio) {
  require size.equals(
    @start_size.value()
      .plus(foot.plus(@toe_room.mm.value()).minus(@start_last.mm.value()).over(@step.mm.value()))
  )
  claim foot.equals(@foot_mm(size))

  (start, step) = (@start_size.value(), @step.mm.value())
  last = foot.plus(@toe_room.mm.value())
  growth = last.minus(@start_last.mm.value())

  // Each step undoes one operation, from the outermost inward.
  ratio.undo_sum(size, start, growth.over(step))
  ratio.undo_quotient(size.minus(start), growth, step)  // The step.

  // Then the last at the start size.
  ratio.undo_difference(size.minus(start).times(step), last, @start_last.mm.value())

  // The toe room is the last to come off.
  ratio.undo_sum(
    @start_last.mm.value().plus(size.minus(start).times(step)),
    foot,
    @toe_room.mm.value(),
  )
}

// The feet of two sizes are one step apart for each size between them.
proof fn Scale.gap_in_mm(self, a: Ratio, b: Ratio) {
  claim @foot_mm(a).minus(@foot_mm(b)).equals(a.minus(b).times(@step.mm.value()))

  (start, step, last) = (@start_size.value(), @step.mm.value(), @start_last.mm.value())
  (past_a, past_b) = (a.minus(start), b.minus(start))
  (growth_a, growth_b) = (past_a.times(step), past_b.times(step))
  (last_a, last_b) = (last.plus(growth_a), last.plus(growth_b))
  gap = a.minus(b).times(step)

  // Each pair of steps follows one operation, from the innermost outward.
  ratio.shifted_gap(a, b, start)
  ratio.stretched_gap(past_a, past_b, step)
  ratio.same_product(growth_a.minus(growth_b), past_a.minus(past_b), step, a.minus(b), step)
  ratio.shifted_gap(growth_a, growth_b, last)
  ratio.equality_chains(last_a.minus(last_b), growth_a.minus(growth_b), gap)
  ratio.shifted_gap(last_a, last_b, @toe_room.mm.value())

  // Both feet have the same toe room, so they're as far apart as their lasts.
  ratio.equality_chains(@foot_mm(a).minus(@foot_mm(b)), last_a.minus(last_b), gap)
}

spec fn Scale.is_nearest(self, fit: Fit, foot: Length) -> Bool {
  (low, high) = named_choices(fit)
  @sizes.offers(low)
    and @sizes.offers(high)
    and (if fit is :tie(_, _) {
      not at_most(high, low) and @misfit(low, foot).equals(@misfit(high, foot))
    })
    and every other: Fraction {
      if @sizes.offers(other) { @names_or_beats(fit, other, foot) }
    }
}

proof fn Scale.nearest_is_unique(self, a: Fit, b: Fit, foot: Length) {
  require @is_nearest(a, foot), @is_nearest(b, foot)
  claim named_choices(a) == named_choices(b)

  prove @names_or_beats(a, named_choices(b).0, foot)
    and @names_or_beats(a, named_choices(b).1, foot)
  prove @names_or_beats(b, named_choices(a).0, foot)
    and @names_or_beats(b, named_choices(a).1, foot)
  prove named_choices(a).0 == named_choices(b).0
}

// A foot is more than 5 mm below every size just when it's that far below the smallest.
proof fn Scale.smallest_is_nearest(self, smallest: Fraction, made_for: Length, foot: Length) {
  spec is_far = not @foot_mm(smallest.value()).minus(foot.mm.value()).at_most(ratio.whole(5))

  require @sizes.offers(smallest), made_for.mm.equals(@foot_mm(smallest.value()))
  require every size: Fraction {
    if @sizes.offers(size) { at_most(smallest, size) }
  }

  claim is_far == (@is_below_every_size(foot) and @is_well_outside(foot))

  prove is_far
    == (not @foot_mm(smallest.value()).at_most(foot.mm.value())
      and not @is_within_5_mm(smallest, foot))
  prove every size: Fraction {
    if is_far and @sizes.offers(size) {
      not @foot_mm(size.value()).at_most(foot.mm.value()) and not @is_within_5_mm(size, foot)
    }
  } by {
    @order_in_mm(smallest, made_for, size.value())
    ratio.order_chains(@foot_mm(smallest.value()), made_for.mm.value(), @foot_mm(size.value()))
    ratio.further_above(foot.mm.value(), 5, @foot_mm(smallest.value()), @foot_mm(size.value()))
  }
}

// If a foot is more than 5 mm above a scale, so is any longer one.
pub proof fn Scale.longer_is_further_above(self, foot: Length, longer: Length) {
  claim if at_most(foot.mm, longer.mm) and @is_above_every_size(foot) and @is_well_outside(foot) {
    @is_well_outside(longer)
  }

  prove every size: Fraction {
    if at_most(foot.mm, longer.mm)
        and not foot.mm.value().at_most(@foot_mm(size.value()))
        and not @is_within_5_mm(size, foot) {
      not longer.mm.value().at_most(@foot_mm(size.value())) and not @is_within_5_mm(size, longer)
    }
  } by {
    ratio.further_above(@foot_mm(size.value()), 5, foot.mm.value(), longer.mm.value())
  }
}

// In the rest, `exact` is the size that's made for `foot`. Each turns a fact about sizes into one
// about millimeters.

proof fn Scale.order_in_mm(self, exact: Fraction, foot: Length, size: Ratio) {
  require foot.mm.equals(@foot_mm(exact.value()))
  claim @foot_mm(size).at_most(foot.mm.value()) == size.at_most(exact.value())
  claim foot.mm.value().at_most(@foot_mm(size)) == exact.value().at_most(size)
  claim foot.mm.value()
    .distance(@foot_mm(size))
    .equals(exact.value().distance(size).times(@step.mm.value()))

  made_for = @foot_mm(size)
  @gap_in_mm(exact.value(), size)
  ratio.same_difference(
    exact.value().minus(size).times(@step.mm.value()),
    @foot_mm(exact.value()),
    made_for,
    foot.mm.value(),
    made_for,
  )
  ratio.stretch_gap(foot.mm.value(), made_for, exact.value(), size, @step.mm.value())
}

proof fn Scale.nearness_in_mm(self, exact: Fraction, foot: Length, a: Fraction, b: Fraction) {
  require foot.mm.equals(@foot_mm(exact.value()))
  claim @misfit(a, foot).at_most(@misfit(b, foot))
    == choices.distance(exact, a).at_most(choices.distance(exact, b))
  claim @misfit(b, foot).at_most(@misfit(a, foot))
    == choices.distance(exact, b).at_most(choices.distance(exact, a))

  (to_a, to_b, step) = (choices.distance(exact, a), choices.distance(exact, b), @step.mm.value())
  @order_in_mm(exact, foot, a.value())
  @order_in_mm(exact, foot, b.value())
  ratio.same_order(@misfit(a, foot), @misfit(b, foot), to_a.times(step), to_b.times(step))
  ratio.stretch_order(to_a, to_b, step)
}

proof fn Scale.beats_in_mm(self, exact: Fraction, foot: Length, fit: Fit, other: Fraction) {
  require foot.mm.equals(@foot_mm(exact.value())), choices.names_or_beats(fit, exact, other)
  claim @names_or_beats(fit, other, foot)

  match fit {
    :nearest(size) | :too_low(size) | :too_high(size) => {
      fraction.equal_by_value(other, size)
      @nearness_in_mm(exact, foot, size, other)
    }
    :tie(smaller, larger) => {
      fraction.equal_by_value(other, smaller)
      fraction.equal_by_value(other, larger)
      @nearness_in_mm(exact, foot, smaller, other)
    }
  }
}

proof fn Scale.ends_in_mm(self, exact: Fraction, foot: Length) {
  require foot.mm.equals(@foot_mm(exact.value()))
  claim every size: Fraction {
    @foot_mm(size.value()).at_most(foot.mm.value()) == at_most(size, exact)
      and foot.mm.value().at_most(@foot_mm(size.value())) == at_most(exact, size)
  } by {
    @order_in_mm(exact, foot, size.value())
  }
}

proof fn Scale.half_gap_in_mm(self, exact: Fraction, foot: Length, end: Fraction, other: Fraction) {
  require foot.mm.equals(@foot_mm(exact.value()))
  claim @misfit(end, foot).times(ratio.whole(2)).at_most(@gap(end, other))
    == choices.is_within_half(exact, end, other)

  (overhang, gap) = (choices.distance(exact, end), choices.distance(end, other))
  (step, two) = (@step.mm.value(), ratio.whole(2))
  twice = @misfit(end, foot).times(two)

  // Both distances are stretched by the step, which keeps their order.
  @order_in_mm(exact, foot, end.value())
  @gap_in_mm(end.value(), other.value())
  ratio.stretch_gap(
    @foot_mm(end.value()),
    @foot_mm(other.value()),
    end.value(),
    other.value(),
    step,
  )
  ratio.same_order(twice, @gap(end, other), overhang.times(two).times(step), gap.times(step))
  ratio.stretch_order(overhang.times(two), gap, step)
}

proof fn Scale.reach_in_mm(
  self,
  exact: Fraction,
  foot: Length,
  end: Fraction,
  max_reach: Fraction,
) {
  require foot.mm.equals(@foot_mm(exact.value()))
  require max_reach.equals(ratio.whole(5).over(@step.mm.value()))
  claim @reaches(end, foot) == @sizes.is_in_reach(end, exact, max_reach)

  (overhang, limit, step) = (choices.distance(exact, end), max_reach.value(), @step.mm.value())
  prove @is_within_5_mm(end, foot) == overhang.at_most(limit) by {
    @order_in_mm(exact, foot, end.value())
    ratio.undo_quotient(limit, ratio.whole(5), step)
    ratio.same_order(@misfit(end, foot), ratio.whole(5), overhang.times(step), limit.times(step))
    ratio.stretch_order(overhang, limit, step)
  }

  prove every other: Fraction {
    @misfit(end, foot).times(ratio.whole(2)).at_most(@gap(end, other))
      == choices.is_within_half(exact, end, other)
  } by {
    @half_gap_in_mm(exact, foot, end, other)
  }
}
