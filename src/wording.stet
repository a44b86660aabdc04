// Puts bounds, terms and regions into words.
import ./fraction { Fraction }
import ./interval { Interval }
import ./number { Number }
import ./region { Range, Region, as_cut, power_of_ten_within }
import ./terms { TermId, Terms }

// A bound that's longer than this is rounded outward, to four digits.
const longest_exact_bound = 9

// Deeper parts of a term are left out.
const deepest_shown = 8

fn rounded_down(value: Fraction) -> Fraction {
  claim result.number().is_at_most(value.number())

  if "{value}".size <= longest_exact_bound { return value }
  scale = power_of_ten_within(value.max(value.negated()))
  step = scale.over(fraction.whole(1000))
  steps = value.over(step).floor()
  proof {
    number.quotient_is_positive(scale.number(), number.whole(1000))
    number.divides(value.number(), step.number())
    number.scaling_keeps_order(steps.number(), value.number().over(step.number()), step.number())
  }

  steps.times(step)
}

fn rounded_up(value: Fraction) -> Fraction {
  claim value.number().is_at_most(result.number())

  opposite = rounded_down(value.negated())
  proof {
    number.negation(value.number())
    number.negation_spreads(value.number().negated(), opposite.number())
  }

  opposite.negated()
}

fn rounded_outward(range: Interval) -> Interval {
  // A printed bound is never tighter than the one that was found.
  claim every x: Number {
    if range.has(x) { result.has(x) }
  }

  Interval {
    low: range.low.map(low => rounded_down(low)),
    high: range.high.map(high => rounded_up(high)),
  }
}

// Returns words such as "between 0 and 2.5".
pub fn describe_range(range: Interval) -> Text {
  if range.only_value() is some(value) { return "{value}" }
  shown = rounded_outward(range)
  match (shown.low, shown.high) {
    (some(low), some(high)) => "between {low} and {high}"
    (some(low), none) => "at least {low}"
    (none, some(high)) => "at most {high}"
    (none, none) => "unbounded"
  }
}

// Lists what `region` says about the signals that `outer` doesn't.
pub fn conditions(terms: Terms, region: Region, outer: Region) -> List<Text> {
  var excluded = Set<(Size, Fraction)>(), slanted = List<Text>()
  for test, signs in region.assumptions {
    if outer.assumptions.get(test) == signs { continue }
    if as_cut(terms, test) is some(cut) {
      if signs.skips_zero { _ = excluded.add((cut.variable, cut.position)) }
    } else {
      (rest, offset) = terms.split_offset(test)
      slanted.push("{describe_term(terms, rest)} {relation_to_zero(signs)} {offset.negated()}")
    }
  }

  var found = List<Text>()
  for index in 0..terms.signal_count {
    (name, Range { low, high }) = (terms.variables[index].name, region.ranges[index])
    (is_low_open, is_high_open) = (excluded.has((index, low)), excluded.has((index, high)))
    has_low = is_low_open or low != outer.ranges[index].low
    has_high = is_high_open or high != outer.ranges[index].high
    upper = "{name} {if is_high_open { "<" } else { "<=" }} {high}"
    match (has_low, has_high) {
      (false, false) => {}
      _ if low == high => found.push("{name} = {low}")
      (true, true) => found.push("{low} {if is_low_open { "<" } else { "<=" }} {upper}")
      (true, false) => found.push("{name} {if is_low_open { ">" } else { ">=" }} {low}")
      (false, true) => found.push(upper)
    }
  }

  found + slanted
}

fn relation_to_zero(signs: Interval) -> Str {
  from constants

  match (signs.may_be_negative(), signs.may_be_positive()) {
    (false, false) => "="
    (true, false) => if signs.skips_zero { "<" } else { "<=" }
    (false, true) => if signs.skips_zero { ">" } else { ">=" }
    (true, true) => "!="
  }
}

fn describe_term(terms: Terms, id: TermId, depth: Int = 0) -> Text {
  if depth > deepest_shown { return "..." }
  match terms.all[id] {
    :constant(value) => "{value}"
    :variable(index) => terms.variables[index].name
    :sum(a, b) => {
      (left, right) = (describe_term(terms, a, depth + 1), describe_term(terms, b, depth + 1))
      if right.strip_prefix("-") is some(rest) { "{left} - {rest}" } else { "{left} + {right}" }
    }
    :product(a, b) => {
      (left, right) = (describe_factor(terms, a, depth + 1), describe_factor(terms, b, depth + 1))
      if left == "-1" { "-{right}" } else { "{left} * {right}" }
    }
    :quotient(a, b) =>
      "{describe_factor(terms, a, depth + 1)} / {describe_atom(terms, b, depth + 1)}"
    :power(base, exponent) => "{describe_atom(terms, base, depth + 1)}^{exponent}"
    :bend(:least, _, a, b) =>
      "min({describe_term(terms, a, depth + 1)}, {describe_term(terms, b, depth + 1)})"
    :bend(:greatest, _, a, b) =>
      "max({describe_term(terms, a, depth + 1)}, {describe_term(terms, b, depth + 1)})"
    :curve(argument, _, _, _) => "curve({describe_term(terms, argument, depth + 1)})"
    :between(exact, _, _) => "({describe_term(terms, exact, depth + 1)})"
    :bend(:either, _, _, _) | :branch(_, _) => "(if ...)"
  }
}

fn describe_factor(terms: Terms, id: TermId, depth: Int) -> Text {
  text = describe_term(terms, id, depth)
  if terms.all[id] is :sum(_, _) { "({text})" } else { text }
}

fn describe_atom(terms: Terms, id: TermId, depth: Int) -> Text {
  text = describe_term(terms, id, depth)
  if terms.all[id] is :sum(_, _) | :product(_, _) | :quotient(_, _) | :power(_, _) {
    "({text})"
  } else {
    text
  }
}
