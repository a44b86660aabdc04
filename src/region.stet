// A set of pages: a range for each variable, and the signs that some tests are assumed to have.
import ./fraction { Fraction, one, zero }
import ./interval { Interval }
import ./number { Number }
import ./precision { usual_digits }
import ./terms { Side, TermId, Terms, side_of }
import ./world { World }

pub data Range { low: Fraction, high: Fraction }

pub spec fn Range.has(self, x: Number) -> Bool { x.is_between(@low.number(), @high.number()) }

pub fn Range.width(self) -> Fraction { @high.minus(@low) }

// Returns a round number near the middle, since thresholds and roots tend to be round too.
pub fn Range.middle(self, is_whole: Bool) -> Fraction {
  center = @low.plus(@high).over(fraction.whole(2))
  if @low == @high { return center }
  slack = @width().over(fraction.whole(4))
  var step = power_of_ten_within(@width())
  if is_whole and step == one { return center.floor() }
  loop {
    nearest = center.over(step).plus(one.over(fraction.whole(2))).floor().times(step)
    if not slack.is_below(nearest.minus(center).max(center.minus(nearest))) { return nearest }
    step = step.over(fraction.whole(10))
  }
}

// Returns the largest power of ten that's no more than `limit`.
pub fn power_of_ten_within(limit: Fraction) -> Fraction {
  require limit.sign() > 0
  claim number.zero().is_below(result.number())

  ten = fraction.whole(10)

  // A bit is about 0.30103 digits, so the loops only have a little way to go from here.
  digits =
    (limit.top().magnitude.bit_length() - limit.bottom().magnitude.bit_length()) * 30_103 / 100_000
  var power = (if digits < 0 { ten.inverse() } else { ten }).power(digits.abs())
  proof { number.wholes(10, 0) }

  while power.is_below(limit) { power = power.times(ten) }

  while limit.is_below(power) {
    proof number.quotient_is_positive(power.number(), ten.number())
    power = power.over(ten)
  }

  power
}

// The numbers that are on one of these sides of zero. The sides have to be next to each other.
pub fn signs_of(sides: [Side]) -> Interval {
  claim every x: Number {
    if sides.has(side_of(x)) { result.has(x) }
  }

  Interval {
    low: if sides.has(:below) { none } else { zero },
    high: if sides.has(:above) { none } else { zero },
    skips_zero: not sides.has(:at),
  }
}

// A test is only assumed to have a sign if it's defined on all the pages that matter.
pub data Region {
  ranges: List<Range>,
  assumptions: Map<TermId, Interval> = Map(),
  digits: Size = usual_digits,  // How closely calls are bounded here.
}

pub spec fn Region.has(self, w: World) -> Bool { are_in(@ranges, w) and are_met(@assumptions, w) }

pub spec fn are_in(ranges: [Range], w: World) -> Bool {
  every i, range in ranges { range.has(w.at(i)) }
}

// Each of these terms has a value, which is in its interval.
pub spec fn are_met(limits: Map<TermId, Interval>, w: World) -> Bool {
  every id, limit in limits { w.of(id) is some(x) and limit.has(x) }
}

pub fn Region.declared(terms: Terms) -> Region {
  claim result.ranges.size == terms.variables.size
  claim every w: World {
    if every i, each in terms.variables {
      w.at(i).is_between(each.low.number(), each.high.number())
    } {
      result.has(w)
    }
  }

  Region { ranges: terms.variables.map(each => Range { low: each.low, high: each.high }) }
}

pub fn Region.with_range(self, variable: Size, range: Range) -> Region {
  claim every w: World {
    if @has(w) and range.has(w.at(variable)) { result.has(w) }
  }

  var narrower = self
  narrower.ranges[variable] = range
  narrower
}

// Whether it says anything about a tie that `outer` doesn't.
pub fn Region.narrows_a_tie(self, terms: Terms, outer: Region) -> Bool {
  added = @assumptions.keys().filter(test => outer.assumptions.get(test) != @assumptions[test])
  @ranges[terms.signal_count..] != outer.ranges[terms.signal_count..] or terms.has_a_tie_in(added)
}

// A test that compares a variable with a constant.
pub data Cut { variable: Size, position: Fraction }

pub fn as_cut(terms: Terms, test: TermId) -> Cut? {
  claim every w: World {
    if terms.fits(w) and w.of(test) is some(x) and result is some(cut) {
      x == w.at(cut.variable).minus(cut.position.number())
    }
  }

  (rest, offset) = terms.split_offset(test)
  if terms.all[rest] is :variable(variable) {
    proof number.negation(offset.number())
    Cut { variable, position: offset.negated() }
  } else {
    none
  }
}

// The result may be empty, with a range whose low end is above its high end.
pub fn Region.assuming(self, terms: Terms, test: TermId, signs: Interval) -> Region {
  claim every w: World {
    if terms.is_page(w) and @has(w) and w.of(test) is some(x) and signs.has(x) { result.has(w) }
  }

  var narrower = self
  narrower.assumptions[test] = signs.intersection(@assumptions.get(test) else signs)
  Cut { variable, position } = as_cut(terms, test) else return narrower
  range = beside(@ranges[variable], position, signs, terms.variables[variable].is_whole)
  narrower.ranges[variable] = range
  narrower
}

// The part of a range whose distance from `position` has one of these signs.
fn beside(range: Range, position: Fraction, signs: Interval, is_whole: Bool) -> Range {
  claim every x: Number {
    if range.has(x) and signs.has(x.minus(position.number())) and (x.is_whole() or not is_whole) {
      result.has(x)
    }
  } by {
    number.cancels(x, position.number())
  }

  var (low, high) = (position, position)
  if is_whole {
    low = if signs.skips_zero { position.floor().plus(one) } else { position.ceiling() }
    high = if signs.skips_zero { position.ceiling().minus(one) } else { position.floor() }
  }

  Range {
    low: if signs.may_be_negative() { range.low } else { range.low.max(low) },
    high: if signs.may_be_positive() { range.high } else { range.high.min(high) },
  }
}
