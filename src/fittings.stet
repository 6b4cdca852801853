// Graded fittings, which have one girth each at one size, and all grow alike from size to size.
import ./choices { Choices, Fit }
import ./fraction { Fraction, at_most }
import ./length { Length, tolerance_mm }
import ./ratio { Ratio }
import ./runs { Run }
import ./widths { Girth, Width }

part proofs/fittings

pub data Fittings {
  base_size: Fraction,
  labels: Map<Fraction, Text>,  // Each fitting's label, by its girth in millimeters at `base_size`.
  step: Length,                 // How much every girth grows for each whole size.
} where labels.size > 0, step.mm.is_positive()

// From here on, a fitting is known by its `base`, which is its girth at the base size.
pub spec fn Fittings.girth_mm(self, base: Fraction, size: Fraction) -> Ratio {
  base.value().plus(@growth_mm(size))
}

spec fn Fittings.growth_mm(self, size: Fraction) -> Ratio {
  size.value().minus(@base_size.value()).times(@step.mm.value())
}

// How many millimeters too narrow or too wide a fitting is for a girth, in a size.
spec fn Fittings.misfit(self, base: Fraction, size: Fraction, girth: Length) -> Ratio {
  girth.mm.value().distance(@girth_mm(base, size))
}

spec fn Fittings.is_within_5_mm(self, base: Fraction, size: Fraction, girth: Length) -> Bool {
  @misfit(base, size, girth).at_most(ratio.whole(5))
}

// Whether every fitting but `base` and `twin` is strictly further from the girth than `base` is.
spec fn Fittings.beats_the_rest(
  self,
  base: Fraction,
  twin: Fraction,
  size: Fraction,
  girth: Length,
) -> Bool {
  every other: Fraction {
    if @labels.has(other) and other != base and other != twin {
      not @misfit(other, size, girth).at_most(@misfit(base, size, girth))
    }
  }
}

spec fn Fittings.is_far_from_all(self, size: Fraction, girth: Length) -> Bool {
  every base: Fraction {
    if @labels.has(base) { not @is_within_5_mm(base, size, girth) }
  }
}

spec fn Fittings.is_below_all(self, size: Fraction, girth: Length) -> Bool {
  every base: Fraction {
    if @labels.has(base) { not @girth_mm(base, size).at_most(girth.mm.value()) }
  }
}

spec fn Fittings.is_above_all(self, size: Fraction, girth: Length) -> Bool {
  every base: Fraction {
    if @labels.has(base) { not girth.mm.value().at_most(@girth_mm(base, size)) }
  }
}

// An end reaches half as far as its neighbor, which is as far away in every size, and 5 mm at most.
spec fn Fittings.reaches(self, end: Fraction, size: Fraction, girth: Length) -> Bool {
  @is_within_5_mm(end, size, girth) and every other: Fraction {
    if @labels.has(other) and other != end {
      @misfit(end, size, girth).times(ratio.whole(2)).at_most(choices.distance(end, other))
    }
  }
}

spec fn Fittings.is_out_of_reach(self, size: Fraction, girth: Length) -> Bool {
  any end: Fraction {
    @labels.has(end) and @beats_the_rest(end, end, size, girth) and not @reaches(end, size, girth)
  }
}

// Whether this is what the Width cell should say of a girth in a size.
pub spec fn Fittings.is_right(self, width: Width, size: Fraction, girth: Length) -> Bool {
  is_outside = @is_below_all(size, girth) or @is_above_all(size, girth)
  match width {
    :named(label) => any base: Fraction {
      @labels.get(base) == label
        and @is_within_5_mm(base, size, girth)
        and @beats_the_rest(base, base, size, girth)
        and if is_outside { @reaches(base, size, girth) }
    }
    :tie(narrower, wider) => any low: Fraction, high: Fraction {
      @labels.get(low) == narrower
        and @labels.get(high) == wider
        and not at_most(high, low)
        and @is_within_5_mm(low, size, girth)
        and @misfit(low, size, girth).equals(@misfit(high, size, girth))
        and @beats_the_rest(low, high, size, girth)
    }
    :too_narrow => @is_below_all(size, girth) and @is_out_of_reach(size, girth)
    :too_wide => @is_above_all(size, girth) and @is_out_of_reach(size, girth)
    :between_widths => not is_outside and @is_far_from_all(size, girth)
    :no_table | :size_not_in_table | :no_girth | :ambiguous(_) => false
  }
}

fn Fittings.growth_to(self, size: Fraction) -> Fraction {
  claim result.equals(@growth_mm(size))

  size.minus(@base_size).times(@step.mm)
}

fn Fittings.bases(self) -> Choices {
  claim every base: Fraction { result.offers(base) == @labels.has(base) }

  Choices { runs: @labels.keys().map(base => Run.only(base)) }
}

pub spec fn Fittings.are_above_0(self, size: Fraction) -> Bool {
  every base, _ in @labels { @girth_mm(base, size).top > 0 }
}

// Returns the label of a fitting whose girth isn't above 0 in this size, if there is one.
pub fn Fittings.vanished_in(self, size: Fraction) -> Text? {
  claim (result is none) == @are_above_0(size)

  growth = @growth_to(size)
  for base, label in @labels {
    girth = base.plus(growth)
    proof ratio.same_sign(girth.value(), @girth_mm(base, size))
    if not girth.is_positive() { return label }
  }

  none
}

fn Fittings.label_of(self, base: Fraction) -> Text {
  @labels.get(base) else panic("only a fitting's girth is chosen")
}

fn is_far(exact: Fraction, base: Fraction) -> Bool {
  claim result == not choices.distance(exact, base).at_most(ratio.whole(5))

  (misfit, tolerance) = (exact.distance(base), Fraction(tolerance_mm))
  proof ratio.same_order(
    misfit.value(),
    tolerance.value(),
    choices.distance(exact, base),
    ratio.whole(5),
  )
  tolerance.is_below(misfit)
}

// Chooses the fitting for a girth in a size.
pub fn Fittings.choose(self, size: Fraction, girth: Length) -> Width {
  claim @is_right(result, size, girth)

  // The girth is taken back to the base size. There the nearest, a tie and the reach of the ends
  // are found among the fittings' girths just as they are among a scale's sizes.
  exact = girth.mm.minus(@growth_to(size))
  tolerance = Fraction(tolerance_mm)
  bases = @bases()
  fit = bases.fit(exact, tolerance)
  proof @fit_in_size(size, girth, exact, bases, tolerance, fit)
  proof @nearest_is_far(choices.named_choices(fit).0, choices.named_choices(fit).1, size, girth)
  match fit {
    :too_low(_) => :too_narrow
    :too_high(_) => :too_wide
    :nearest(base) | :tie(base, _) if is_far(exact, base) => :between_widths
    :nearest(base) => :named(@label_of(base))
    :tie(narrower, wider) => :tie(@label_of(narrower), @label_of(wider))
  }
}

pub spec fn Fittings.has_girth(self, size: Fraction, label: Str, girth: Length) -> Bool {
  any base, other in @labels { other == label and girth.mm.equals(@girth_mm(base, size)) }
}

pub fn Fittings.girth_of(self, size: Fraction, label: Str) -> Girth {
  claim (result is :one(_)) == any _, other in @labels { other == label }
  claim if result is :one(girth) { @has_girth(size, label, girth) }

  for base, other in @labels {
    if other == label { return :one(Length { mm: base.plus(@growth_to(size)) }) }
  }

  :no_such_width(@labels.values())
}
