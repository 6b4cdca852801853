// A sizing scale, which ties size numbers to the lengths of feet.
import unicode
import ./choices { Choices, Fit, named_choices }
import ./fittings { Fittings }
import ./fraction { Fraction, at_most }
import ./length { Length, tolerance_mm }
import ./ratio { Ratio }
import ./widths { Band, Girth, Width }

part proofs/scale

pub data Scale {
  name: Text,
  start_size: Fraction,
  start_last: Length,  // The length of the last at `start_size`.
  step: Length,        // How much longer the last is for each whole size.
  toe_room: Length,    // How much longer the last is than the foot.
  sizes: Choices,
  bands: List<Band>,
  fittings: Fittings? = none,  // These are for the sizes that no band covers.
} where step.mm.is_positive()

// Two names are one if they have the same key. Turkish pairs I with ı and İ with i, so ignoring
// case in any language makes all four one letter. Unicode's own key has İ as an i with a second
// dot.
pub fn name_key(name: Str) -> Text {
  folded = unicode.nfd(unicode.name_key(name)).replace("ı", "i")
  var key = ""
  for letter in unicode.graphemes(folded) {
    if letter.starts_with("i") { key.add(letter.replace("\u{307}", "")) } else { key.add(letter) }
  }

  key
}

// The last grows by a step for each size past the start, and the foot is that less the toe room.
pub spec fn Scale.foot_mm(self, size: Ratio) -> Ratio {
  growth = size.minus(@start_size.value()).times(@step.mm.value())
  @start_last.mm.value().plus(growth).minus(@toe_room.mm.value())
}

// How many millimeters too long or too short a size is for a foot.
spec fn Scale.misfit(self, size: Fraction, foot: Length) -> Ratio {
  foot.mm.value().distance(@foot_mm(size.value()))
}

spec fn Scale.fits_better(self, size: Fraction, other: Fraction, foot: Length) -> Bool {
  not @misfit(other, foot).at_most(@misfit(size, foot))
}

// Whether the fit either names `other`, or is strictly nearer to the foot than `other` is.
spec fn Scale.names_or_beats(self, fit: Fit, other: Fraction, foot: Length) -> Bool {
  match fit {
    :nearest(size) | :too_low(size) | :too_high(size) =>
      other == size or @fits_better(size, other, foot)
    :tie(smaller, larger) =>
      other == smaller or other == larger or @fits_better(smaller, other, foot)
  }
}

// How many millimeters there are between the feet that two sizes are made for.
spec fn Scale.gap(self, size: Fraction, other: Fraction) -> Ratio {
  @foot_mm(size.value()).distance(@foot_mm(other.value()))
}

spec fn Scale.is_within_5_mm(self, size: Fraction, foot: Length) -> Bool {
  @misfit(size, foot).at_most(ratio.whole(5))
}

// An end size reaches half as far as the nearest other size on offer, and 5 mm at most.
spec fn Scale.reaches(self, end: Fraction, foot: Length) -> Bool {
  @is_within_5_mm(end, foot) and every other: Fraction {
    if @sizes.offers(other) and other != end {
      @misfit(end, foot).times(ratio.whole(2)).at_most(@gap(end, other))
    }
  }
}

spec fn Scale.is_below_every_size(self, foot: Length) -> Bool {
  every size: Fraction {
    if @sizes.offers(size) { not @foot_mm(size.value()).at_most(foot.mm.value()) }
  }
}

spec fn Scale.is_above_every_size(self, foot: Length) -> Bool {
  every size: Fraction {
    if @sizes.offers(size) { not foot.mm.value().at_most(@foot_mm(size.value())) }
  }
}

pub spec fn Scale.is_well_outside(self, foot: Length) -> Bool {
  (@is_below_every_size(foot) or @is_above_every_size(foot)) and every size: Fraction {
    if @sizes.offers(size) { not @is_within_5_mm(size, foot) }
  }
}

// Returns the foot that a size is made for.
pub fn Scale.foot_for(self, size: Fraction) -> Length {
  claim result.mm.equals(@foot_mm(size.value()))

  last = @start_last.mm.plus(size.minus(@start_size).times(@step.mm))
  Length { mm: last.minus(@toe_room.mm) }
}

// Returns the size that this foot would take if every size were on offer.
pub fn Scale.exact_size(self, foot: Length) -> Fraction {
  // A shoe of this size would be made for exactly this foot.
  claim foot.mm.equals(@foot_mm(result.value()))

  last = foot.mm.plus(@toe_room.mm)
  size = @start_size.plus(last.minus(@start_last.mm).over(@step.mm))
  proof @undo_sizing(size.value(), foot.mm.value())
  size
}

// Chooses the size for a foot. These claims measure in millimeters of foot, and not in sizes.
pub fn Scale.fit(self, foot: Length) -> Fit {
  claim match result {
    :nearest(size) | :too_low(size) | :too_high(size) => @sizes.offers(size)
    :tie(smaller, larger) => @sizes.offers(smaller) and @sizes.offers(larger)
  }

  claim every other: Fraction {
    if @sizes.offers(other) { @names_or_beats(result, other, foot) }
  }

  claim if result is :tie(smaller, larger) {
    not at_most(larger, smaller) and @misfit(smaller, foot).equals(@misfit(larger, foot))
  }

  // The foot that a size is made for gets that size, and is never refused or called a tie.
  claim every size: Fraction {
    if @sizes.offers(size) and foot.mm.equals(@foot_mm(size.value())) { result == :nearest(size) }
  }

  // A foot past an end of the scale gets the end size just when that size reaches it.
  claim if result is :nearest(size) {
    if @is_below_every_size(foot) or @is_above_every_size(foot) { @reaches(size, foot) }
  }

  claim if result is :too_low(smallest) {
    @is_below_every_size(foot) and not @reaches(smallest, foot)
  }

  claim if result is :too_high(largest) {
    @is_above_every_size(foot) and not @reaches(largest, foot)
  }

  // A foot that's more than 5 mm outside the scale is never given a size.
  claim if @is_well_outside(foot) { result is :too_low(_) | :too_high(_) }

  exact = @exact_size(foot)
  max_reach = Fraction(tolerance_mm).over(@step.mm)
  fit = @sizes.fit(exact, max_reach)
  prove every other: Fraction {
    if @sizes.offers(other) { @names_or_beats(fit, other, foot) }
  } by {
    @beats_in_mm(exact, foot, fit, other)
  }

  prove every size: Fraction {
    if foot.mm.equals(@foot_mm(size.value())) { size == exact }
  } by {
    @order_in_mm(exact, foot, size.value())
    fraction.equal_by_value(size, exact)
  }

  proof @ends_in_mm(exact, foot)
  proof {
    match fit {
      :nearest(size) | :too_low(size) | :too_high(size) =>
        @reach_in_mm(exact, foot, size, max_reach)
      :tie(smaller, larger) => @nearness_in_mm(exact, foot, smaller, larger)
    }
  }

  fit
}

// Whether a foot is more than 5 mm shorter than the one that the smallest size is made for.
pub fn Scale.is_well_below(self, foot: Length) -> Bool {
  claim result == (@is_below_every_size(foot) and @is_well_outside(foot))

  smallest = @sizes.smallest()
  made_for = @foot_for(smallest)
  shortfall = made_for.mm.minus(foot.mm)
  tolerance = Fraction(tolerance_mm)
  proof @smallest_is_nearest(smallest, made_for, foot)
  proof ratio.same_order(
    shortfall.value(),
    tolerance.value(),
    @foot_mm(smallest.value()).minus(foot.mm.value()),
    ratio.whole(5),
  )
  tolerance.is_below(shortfall)
}

// How far a size is from a foot that it doesn't fit.
pub type Warning = too_small(Length) | too_big(Length)

pub fn Scale.warning_for(self, size: Fraction, foot: Length) -> Warning? {
  claim (result is none) == @is_within_5_mm(size, foot)

  // The amount is just what lies between this foot and the one that the size is made for.
  claim if result is some(:too_small(amount)) {
    amount.mm.is_positive() and amount.mm.equals(foot.mm.value().minus(@foot_mm(size.value())))
  }

  claim if result is some(:too_big(amount)) {
    amount.mm.is_positive() and amount.mm.equals(@foot_mm(size.value()).minus(foot.mm.value()))
  }

  made_for = @foot_for(size)
  amount = Length { mm: foot.mm.distance(made_for.mm) }
  tolerance = Fraction(tolerance_mm)
  proof ratio.same_order(
    foot.mm.value(),
    made_for.mm.value(),
    foot.mm.value(),
    @foot_mm(size.value()),
  )
  proof ratio.same_distance(
    amount.mm.value(),
    foot.mm.value(),
    made_for.mm.value(),
    foot.mm.value(),
    @foot_mm(size.value()),
  )
  proof ratio.same_order(amount.mm.value(), tolerance.value(), @misfit(size, foot), ratio.whole(5))
  if amount.mm.is_at_most(tolerance) { return none }
  if made_for.mm.is_below(foot.mm) { :too_small(amount) } else { :too_big(amount) }
}

// Rows of widths are the maker's exceptions, so a size that has one never goes by the fittings.
pub fn Scale.width_for(self, size: Fraction, girth: Length?) -> Width {
  claim if @fittings is some(graded) and not widths.has_row(@bands, size) {
    if girth is some(given) { graded.is_right(result, size, given) } else { result is :no_girth }
  } else {
    result == widths.look_up(@bands, size, girth) and result is not :tie(_, _)
  }

  if @fittings is some(graded) and not widths.covers_size(@bands, size) {
    return graded.choose(size, girth else return :no_girth)
  }

  widths.look_up(@bands, size, girth)
}

// Whether this is exactly the girth that a width has in a size.
pub spec fn Scale.has_girth(self, size: Fraction, label: Str, girth: Length) -> Bool {
  if widths.has_row(@bands, size) { return widths.is_only_girth(@bands, size, label, girth) }
  @fittings is some(graded) and graded.has_girth(size, label, girth)
}

pub fn Scale.girth_of(self, size: Fraction, label: Str) -> Girth {
  claim if result is :one(girth) { @has_girth(size, label, girth) }
  claim every girth: Length {
    if @has_girth(size, label, girth) { result is :one(_) }
  }

  if @fittings is some(graded) and not widths.covers_size(@bands, size) {
    return graded.girth_of(size, label)
  }

  widths.girth_of(@bands, size, label)
}

// It doesn't matter how a scale's sizes are written, ordered or repeated.
pub proof fn same_sizes_fit_alike(scale: Scale, rewritten: Scale, foot: Length) {
  require identical(rewritten, Scale { ..scale, sizes: rewritten.sizes })
  require every size: Fraction { scale.sizes.offers(size) == rewritten.sizes.offers(size) }
  claim if scale.fit(foot) returns fit {
    if rewritten.fit(foot) returns other { fit == other }
  }

  // The claims of `fit` mean the same on both scales, and they leave room for just one answer.
  prove every size: Fraction {
    scale.foot_mm(size.value()) == rewritten.foot_mm(size.value())
  }

  prove every size: Fraction { scale.misfit(size, foot) == rewritten.misfit(size, foot) }
  prove every size: Fraction { scale.reaches(size, foot) == rewritten.reaches(size, foot) }
  prove scale.is_below_every_size(foot) == rewritten.is_below_every_size(foot)
  prove scale.is_above_every_size(foot) == rewritten.is_above_every_size(foot)
  prove every a: Fit, b: Fit {
    if scale.is_nearest(a, foot) and scale.is_nearest(b, foot) {
      named_choices(a) == named_choices(b)
    }
  } by {
    scale.nearest_is_unique(a, b, foot)
  }

  prove if scale.fit(foot) returns fit { scale.is_nearest(fit, foot) }
  prove if rewritten.fit(foot) returns fit { scale.is_nearest(fit, foot) }
}

// A size is converted by finding its foot on one scale, and then sizing that foot on the other.
pub proof fn conversion_keeps_the_foot(source: Scale, size: Fraction, target: Scale) {
  claim target.foot_mm(target.exact_size(source.foot_for(size)).value())
    .equals(source.foot_mm(size.value()))

  foot = source.foot_for(size)
  ratio.equality_chains(
    target.foot_mm(target.exact_size(foot).value()),
    foot.mm.value(),
    source.foot_mm(size.value()),
  )
}

// If the target has a size that's made for the very same foot, that size is given, and no tie. So
// converting it back gives the first size again, and a scale converts to itself unchanged.
pub proof fn conversion_finds_a_twin(source: Scale, size: Fraction, target: Scale, twin: Fraction) {
  require target.sizes.offers(twin)
  require target.foot_mm(twin.value()).equals(source.foot_mm(size.value()))
  claim if source.foot_for(size) returns foot {
    if target.fit(foot) returns fit { fit == :nearest(twin) }
  }

  ratio.equality_chains(
    source.foot_for(size).mm.value(),
    source.foot_mm(size.value()),
    target.foot_mm(twin.value()),
  )
}
