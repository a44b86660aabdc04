// A set of pages: a range for each variable, and the signs that some tests are assumed to have.
import ./fraction { Fraction, one, zero }
import ./interval { Interval }
import ./number
import ./terms { Side, TermId, Terms }

pub data Range { low: Fraction, high: Fraction }

pub fn Range.width(self) -> Fraction { @high.minus(@low) }

// Returns a round number near the middle, since thresholds and roots tend to be round too.
pub fn Range.middle(self, is_whole: Bool) -> Fraction {
  center = @low.plus(@high).over(fraction.whole(2))
  if @low == @high { return center }
  slack = @width().over(fraction.whole(4))
  var step = power_of_ten_within(@width())
  if is_whole and step == one { return center.floor() }
  loop {
    nearest = center.over(step).plus(one.over(fraction.whole(2))).floor().times(step)
    if not slack.is_below(nearest.minus(center).max(center.minus(nearest))) { return nearest }
    step = step.over(fraction.whole(10))
  }
}

// Returns the largest power of ten that's no more than `limit`.
pub fn power_of_ten_within(limit: Fraction) -> Fraction {
  require limit.sign() > 0
  claim number.zero().is_below(result.number())

  ten = fraction.whole(10)
  var power = one
  proof {
    number.wholes(1, 0)
    number.wholes(10, 0)
  }

  while power.is_below(limit) {
    invariant number.zero().is_below(power.number())

    proof number.scaling_keeps_order(power.number(), number.zero(), ten.number())
    power = power.times(ten)
  }

  while limit.is_below(power) {
    invariant number.zero().is_below(power.number())

    proof number.quotient_is_positive(power.number(), ten.number())
    power = power.over(ten)
  }

  power
}

// The numbers that are on one of these sides of zero. The sides have to be next to each other.
pub fn signs_of(sides: [Side]) -> Interval {
  Interval {
    low: if sides.has(:below) { none } else { zero },
    high: if sides.has(:above) { none } else { zero },
    skips_zero: not sides.has(:at),
  }
}

// A test is only assumed to have a sign if it's defined on all the pages that matter.
pub data Region { ranges: List<Range>, assumptions: Map<TermId, Interval> = Map() }

pub fn Region.declared(terms: Terms) -> Region {
  Region { ranges: terms.variables.map(each => Range { low: each.low, high: each.high }) }
}

pub fn Region.with_range(self, variable: Size, range: Range) -> Region {
  var narrower = self
  narrower.ranges[variable] = range
  narrower
}

// Whether it says anything about a tie that `outer` doesn't.
pub fn Region.narrows_a_tie(self, terms: Terms, outer: Region) -> Bool {
  added = @assumptions.keys().filter(test => outer.assumptions.get(test) != @assumptions[test])
  @ranges[terms.signal_count..] != outer.ranges[terms.signal_count..]
    or terms.variables_in(added).any(index => index >= terms.signal_count)
}

// A test that compares a variable with a constant.
pub data Cut { variable: Size, position: Fraction }

pub fn as_cut(terms: Terms, test: TermId) -> Cut? {
  (rest, offset) = terms.split_offset(test)
  if terms.all[rest] is :variable(variable) {
    Cut { variable, position: offset.negated() }
  } else {
    none
  }
}

// The result may be empty, with a range whose low end is above its high end.
pub fn Region.assuming(self, terms: Terms, test: TermId, signs: Interval) -> Region {
  var narrower = self
  narrower.assumptions[test] = signs.intersection(@assumptions.get(test) else signs)
  Cut { variable, position } = as_cut(terms, test) else return narrower

  var (low, high) = (position, position)
  if terms.variables[variable].is_whole {
    low = if signs.skips_zero { position.floor().plus(one) } else { position.ceiling() }
    high = if signs.skips_zero { position.ceiling().minus(one) } else { position.floor() }
  }

  edit range = narrower.ranges[variable]
  if not signs.may_be_negative() { range.low = range.low.max(low) }
  if not signs.may_be_positive() { range.high = range.high.min(high) }
  narrower
}
