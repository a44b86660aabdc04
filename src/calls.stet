// Bounds logarithms, roots and exponentials. No number of digits shows that ln(1 + x) - ln(101) is
// 0 where x is 100. But a function keeps the order of its inputs, and algebra can compare those.
part of bounds

fn Bounds.of_call(edit self, function: Function, argument: TermId) -> Interval {
  claim @keeps(old self)

  inputs = @of(argument)
  range = function.image(inputs, @digits)
  is_logarithm = function.fault() == :logarithm
  is_worth_algebra = not @facts.is_empty() or (is_logarithm and range.has_both_signs())
  if inputs.only_value() is not none or not is_worth_algebra { return range }

  // A ratio's bounds are loose, but its distance from 1 is often plain.
  one = interval.exactly(fraction.one)
  excess = @of_difference(@form_of(argument), Form(polynomial.constant(fraction.one)))
  closer = inputs.intersection(excess.plus(one))
  image = if closer == inputs { range } else { function.image(closer, @digits) }
  if is_logarithm and not excess.may_be_zero() {
    Interval { ..image, skips_zero: true }
  } else {
    image
  }
}

// Rankers often scale a value to end at 1, as in ln(1 + x) / ln(101), and then rely on that. The
// rounding of its two parts takes its bounds a hair further.
fn barely_passes_one(range: Interval) -> Bool {
  hair = fraction.whole(1_000_000).inverse()
  (least, most) = (fraction.one.minus(hair), fraction.one.plus(hair))
  (range.low is some(low) and least.is_below(low) and low.is_below(fraction.one))
    or (range.high is some(high) and fraction.one.is_below(high) and high.is_below(most))
}

// Bounds a quotient by way of its distance from 1.
fn Bounds.of_share(edit self, top: TermId, bottom: TermId) -> Interval {
  claim @keeps(old self)
  claim every w: World {
    if (old self).covers(w)
        and w.of(top) is some(x)
        and w.of(bottom) is some(y)
        and y != number.zero() {
      result.has(x.over(y))
    }
  } by {
    number.distributes_over_minus(w.number(bottom).inverse(), w.number(top), w.number(bottom))
    number.inversion(w.number(bottom))
    number.cancels(w.number(top).over(w.number(bottom)), number.one())
  }

  gap = @of_difference(@form_of(top), @form_of(bottom))
  gap.times(@of(bottom).inverse()).plus(interval.exactly(fraction.one))
}

fn Bounds.of_difference(edit self, left: Form, right: Form) -> Interval {
  claim @keeps(old self)
  claim every w: World {
    every x: Number {
      every y: Number {
        if (old self).covers(w) and left.is_worth(x, w) and right.is_worth(y, w) {
          result.has(x.minus(y))
        }
      }
    }
  }

  minus_one = Form(polynomial.constant(fraction.one.negated()))
  negated = right.times(minus_one) else return interval.everything
  form = left.plus(negated) else return interval.everything
  var ranges = @ranges_of(form.top.atoms())
  var top = @of_polynomial(form.top, edit ranges)
  if top.has_both_signs() { top = top.intersection(@by_calls(form.top)) }
  range = top.times(form.bottom_range.inverse())
  prove every w: World {
    every x: Number {
      every y: Number {
        if (old self).covers(w) and left.is_worth(x, w) and right.is_worth(y, w) {
          range.has(x.minus(y))
        }
      }
    }
  } by {
    number.negation(y)
    number.divides(x.minus(y), form.bottom.worth(w))
  }

  range
}

// This goes on once it has the sign, since an input's size matters too.
fn Bounds.of_polynomial(self, top: Polynomial, edit ranges: Map<Atom, Interval>) -> Interval {
  claim every w: World {
    if @covers(w) and top.is_defined(w) and polynomial.are_within(old ranges, w) {
      result.has(top.worth(w))
    }
  }

  if not top.can_bound(ranges) { return interval.everything }
  @by_facts(top, top.atoms(), top.bounds_by_factors(ranges), edit ranges, aim: :size)
}

// Bounds a polynomial by writing each call in it as another, plus their difference. Only its own
// calls will do, since any other may have no value on some of the pages where it has one.
fn Bounds.by_calls(edit self, top: Polynomial) -> Interval {
  claim @keeps(old self)
  claim every w: World {
    if (old self).covers(w) and top.is_defined(w) { result.has(top.worth(w)) }
  }

  atoms = top.atoms()
  if not atoms.any(each => @terms.all[each] is :call(_, _)) { return interval.everything }
  var calls = atoms.keys().filter(each => @terms.all[each] is :call(_, _))
  if calls.size < 2 { return interval.everything }

  // Those that vary are written in terms of those that don't.
  calls = calls
    .map(each => (not @terms.variables_in([each]).is_empty(), each))
    .sorted()
    .map(each => each.1)
  var rest = copy top, ranges = @ranges_of(atoms), range = interval.everything
  for wants_ties in [true, false] {
    count = calls.size
    for i in reverse 1..count {
      (other, difference) = @partner(calls[i], calls[..i], wants_ties) else continue
      call = calls.remove(i)

      // This atom stands for the difference. No term has its id, and nor does a fact's stand-in.
      stand_in = @terms.all.size + 1 + call
      ranges[stand_in] = difference
      value = if wants_ties { atom(other) } else { atom(other).plus(atom(stand_in)) }
      rest = rest.rewritten(atom(call), value, call)
    }

    if calls.size < count {
      range = range.intersection(@of_polynomial(rest, edit ranges))
    }
  }

  range
}

// The first of the others that a call is equal to, or else always on one side of, and the bounds on
// how much more the call is. It leaves out any whose own bounds show that already.
fn Bounds.partner(
  edit self,
  call: TermId,
  others: [TermId],
  wants_ties: Bool,
) -> (TermId, Interval)? {
  claim @keeps(old self)

  :call(function, input) = copy @terms.all[call] else panic("it's a call")
  for other in others {
    Work.spend(100)
    if work.is_spent() { break }
    :call(its_function, its_input) = copy @terms.all[other] else panic("it's a call")
    if its_function != function { continue }
    plain = @of(call).minus(@of(other))
    if not plain.has_both_signs() { continue }
    gap = @gap(input, its_input)
    if gap.has_both_signs() or (wants_ties and gap.only_value() != fraction.zero) { continue }
    slopes = function.slopes(@of(input).hull(@of(its_input)), @digits)
    return (other, plain.intersection(gap.times(slopes)).affordable())
  }

  none
}

// Bounds one term less another, where both are defined.
fn Bounds.gap(edit self, a: TermId, b: TermId) -> Interval {
  claim @keeps(old self)

  if @gaps.get((a, b)) is some(range) { return range }
  var range = @of(a).minus(@of(b))
  if @depth < deepest_recursion - depth_of_a_gap {
    @depth += depth_of_a_gap
    range = range.intersection(@of_difference(@form_of(a), @form_of(b))).affordable()
    @depth -= depth_of_a_gap
  }

  @gaps[(a, b)] = range
  range
}
