// Tightens the bounds on a sum by multiplying it out. Bounds alone can't see that x - x is 0, or
// that two branches meet along a threshold such as x + y = 1.
part of bounds

// An operand is treated as a single unknown if multiplying it out would pass these.
const max_monomials = 200
const max_degree = 24

// A layer isn't tried at the corners of its inputs' ranges if it has more inputs than this.
const max_inputs = 6

// A term as a ratio of polynomials, whose atoms are terms. The bottom isn't zero where the term is
// defined.
data Form { top: Polynomial, bottom: Polynomial, bottom_range: Interval }

// An assumption, multiplied out: a polynomial, and bounds on its value.
data Fact { known: Polynomial, atoms: Set<Atom>, range: Interval }

fn Form.new(take top: Polynomial) -> Form {
  claim every w: World {
    if top.is_defined(w) { result.is_worth(top.worth(w), w) }
  }

  Form {
    top,
    bottom: polynomial.constant(fraction.one),
    bottom_range: interval.exactly(fraction.one),
  }
}

fn Form.size(self) -> Int { @top.size() + @bottom.size() - 1 }

fn Form.can_multiply(self, other: Form) -> Bool {
  degree = max(@top.degree(), @bottom.degree()) + max(other.top.degree(), other.bottom.degree())
  @size() * other.size() <= max_monomials and degree <= max_degree and @can_join(other)
}

fn Form.length(self) -> Length {
  @top.length().max(@bottom.length()).max(@bottom_range.length())
}

fn Form.can_join(self, other: Form) -> Bool {
  @length().joined(other.length()).is_affordable(count: @size() + other.size())
}

fn Form.plus(self, other: Form) -> Form? {
  claim every w: World {
    every x: Number {
      every y: Number {
        if @is_worth(x, w) and other.is_worth(y, w) and result is some(form) {
          form.is_worth(x.plus(y), w)
        }
      }
    }
  } by {
    polynomial.equals_have_one_worth(@bottom, other.bottom, w)
    fractions_add(x, @bottom.worth(w), y, other.bottom.worth(w))
  }

  if @bottom == other.bottom {
    if @top.size() + other.top.size() > max_monomials or not @can_join(other) { return none }
    return Form { top: @top.plus(other.top), bottom: @bottom, bottom_range: @bottom_range }
  }

  if not @can_multiply(other) { return none }
  Form {
    top: (try @top.times(other.bottom)).plus(try other.top.times(@bottom)),
    bottom: try @bottom.times(other.bottom),
    bottom_range: @bottom_range.times(other.bottom_range),
  }
}

fn Form.times(self, other: Form) -> Form? {
  claim every w: World {
    every x: Number {
      every y: Number {
        if @is_worth(x, w) and other.is_worth(y, w) and result is some(form) {
          form.is_worth(x.times(y), w)
        }
      }
    }
  } by {
    number.products_pair_up(x, y, @bottom.worth(w), other.bottom.worth(w))
  }

  if not @can_multiply(other) { return none }
  Form {
    top: try @top.times(other.top),
    bottom: try @bottom.times(other.bottom),
    bottom_range: @bottom_range.times(other.bottom_range),
  }
}

// `range` bounds the form's own value.
fn Form.inverse(self, range: Interval) -> Form {
  claim every w: World {
    every x: Number {
      if @is_worth(x, w) and range.has(x) and x != number.zero() { result.is_worth(x.inverse(), w) }
    }
  } by {
    number.divides(@bottom.worth(w), x)
  }

  Form { top: @bottom, bottom: @top, bottom_range: range.times(@bottom_range) }
}

fn Form.power(self, exponent: Size) -> Form? {
  require exponent > 0
  claim every w: World {
    every x: Number {
      if @is_worth(x, w) and result is some(form) { form.is_worth(x.power(exponent), w) }
    }
  }

  var product = copy self
  for done in 1..exponent {
    invariant every w: World {
      every x: Number {
        if @is_worth(x, w) { product.is_worth(x.power(done), w) }
      }
    }

    product = try product.times(self)
  }

  product
}

fn Bounds.form_of(edit self, id: TermId) -> Form {
  claim @keeps(old self)
  claim every w: World {
    if (old self).covers(w) and w.of(id) is some(x) { result.is_worth(x, w) }
  }

  if @forms.get(id) is some(form) { return form }
  if work.is_spent() { return @unexpanded(id) }
  @descend_into(id)
  form = @multiply_out(id)
  Work.spend(300 + 150 * form.size())
  @ascend()
  @forms[id] = form
  form
}

fn Bounds.unexpanded(edit self, id: TermId) -> Form {
  claim @keeps(old self)
  claim every w: World {
    if (old self).covers(w) and w.of(id) is some(x) { result.is_worth(x, w) }
  }

  Form(if @of(id).only_value() is some(value) { polynomial.constant(value) } else { atom(id) })
}

fn Bounds.multiply_out(edit self, id: TermId) -> Form {
  claim @keeps(old self)
  claim every w: World {
    if (old self).covers(w) and w.of(id) is some(x) { result.is_worth(x, w) }
  }

  term = copy @terms.all[id]
  match term {
    :sum(a, b) => @join_forms(a, :sum, b) else @unexpanded(id)
    :product(a, b) => @join_forms(a, :product, b) else @unexpanded(id)
    :quotient(a, b) => @join_forms(a, :quotient(@of(b)), b) else @unexpanded(id)
    :power(base, exponent) =>
      @form_of(base).power(exponent) else @unexpanded(base).power(exponent) else @unexpanded(id)
    :layer(_) => @unexpanded(id)
    else => if @possible_arms(term) is [arm] { @form_of(arm) } else { @unexpanded(id) }
  }
}

type Join = sum | product | quotient(divisor: Interval)

fn Join.of(self, left: Form, right: Form) -> Form? {
  claim every w: World {
    every x: Number {
      every y: Number {
        if left.is_worth(x, w)
            and right.is_worth(y, w)
            and @worth(x, y) is some(z)
            and result is some(form) {
          form.is_worth(z, w)
        }
      }
    }
  }

  match self {
    :sum => left.plus(right)
    :product => left.times(right)
    :quotient(divisor) => left.times(right.inverse(divisor))
  }
}

fn Bounds.join_forms(edit self, a: TermId, join: Join, b: TermId) -> Form? {
  claim @keeps(old self)
  claim every w: World {
    if (old self).covers(w)
        and w.of(a) is some(x)
        and w.of(b) is some(y)
        and join.worth(x, y) is some(z)
        and result is some(form) {
      form.is_worth(z, w)
    }
  }

  (left, right) = (@form_of(a), @form_of(b))
  if join.of(left, right) is some(form) { return form }
  partly = if left.size() < right.size() {
    join.of(left, @unexpanded(b))
  } else {
    join.of(@unexpanded(a), right)
  }

  partly else join.of(@unexpanded(a), @unexpanded(b))
}

fn Bounds.add_fact(edit self, test: TermId) {
  claim identical(@terms, old @terms)
  claim every w: World {
    if (old self).covers(w) and w.defines(test) { @covers(w) }
  }

  form = @multiply_out(test)
  range = @of(test).times(form.bottom_range)
  if form.top.size() > 1 {
    @facts.push(Fact { atoms: form.top.atoms(), known: form.top, range })
  }
}

// Algebra is slow, so it's only used where it could settle a sum's sign.
fn Bounds.is_worth_tightening(self, range: Interval) -> Bool {
  if range.has_both_signs() { return true }
  range.may_be_zero() and range.only_value() is none and @facts.any(fact => fact.range.skips_zero)
}

fn Bounds.tightened(edit self, id: TermId, loose: Interval) -> Interval {
  claim @keeps(old self)
  claim every w: World {
    if (old self).covers(w) and w.of(id) is some(x) and loose.has(x) { result.has(x) }
  }

  form = @multiply_out(id)
  atoms = form.top.atoms()
  var ranges = @ranges_of(atoms)
  if not form.top.can_bound(ranges) { return loose }

  // A root's slope has no limit near zero, and taking it out as a factor may show the sign. That
  // costs work, and would change the bounds that are printed, so it's kept to formulas with calls.
  plain = if @terms.has_calls {
    form.top.bounds_by_factors(ranges)
  } else {
    form.top.bounds(ranges)
  }

  var top = @by_facts(form.top, atoms, plain, edit ranges, aim: :sign)

  // Without calls there are none to compare, and even looking for them takes time.
  if @terms.has_calls and top.has_both_signs() { top = top.intersection(@by_calls(form.top)) }
  tight = top.times(form.bottom_range.inverse())
  prove every w: World {
    if (old self).covers(w) and w.of(id) is some(x) { tight.has(x) }
  } by {
    number.divides(w.number(id), form.bottom.worth(w))
  }

  loose.intersection(tight)
}

// Tightening may stop once it has the sign, or go on because the size matters too.
type Aim = sign | size

// Tightens the bounds on `top`, by each fact that has no other atoms than its own.
fn Bounds.by_facts(
  self,
  top: Polynomial,
  atoms: Set<Atom>,
  loose: Interval,
  edit ranges: Map<Atom, Interval>,
  aim: Aim,
) -> Interval {
  claim every w: World {
    if @covers(w)
        and top.is_defined(w)
        and polynomial.are_within(old ranges, w)
        and loose.has(top.worth(w)) {
      result.has(top.worth(w))
    }
  }

  // This atom stands for a fact's polynomial. No term has its id.
  stand_in = @terms.all.size
  var range = copy loose
  for fact in @facts {
    invariant every w: World {
      if @covers(w)
          and top.is_defined(w)
          and polynomial.are_within(old ranges, w)
          and loose.has(top.worth(w)) {
        range.has(top.worth(w)) and are_others_within(ranges, stand_in, w)
      }
    }

    Work.spend(20)
    if work.is_spent() { break }
    if not atoms.has_all(fact.atoms) { continue }
    ranges[stand_in] = fact.range
    range = match aim {
      :sign => fact.tightened(top, range, ranges, stand_in)
      :size => range.intersection(fact.tightened(top, interval.everything, ranges, stand_in))
    }
  }

  range
}

// What comes after a layer often rests on its exact range, as 1 - x does on x being at most 1. A
// ratio's bounds are loose, but those of its distance from its greatest or least value tend to be
// exact on that side. The corners give a guess at those values, and any guess is sound.
fn Bounds.of_layer(edit self, body: TermId) -> Interval {
  claim @keeps(old self)
  claim every w: World {
    if (old self).covers(w) and w.of(body) is some(x) { result.has(x) }
  }

  loose = @of(body)
  if loose.only_value() is not none { return loose }
  form = @form_of(body)
  ranges = @ranges_of(form.top.atoms().union(form.bottom.atoms()))
  (least, greatest) = form.guess_extremes(ranges) else (fraction.zero, fraction.zero)
  range = loose.intersection(form.bounds_around(least, ranges))
  if least == greatest { range } else { range.intersection(form.bounds_around(greatest, ranges)) }
}

// Whether a term only adds up multiples of variables and layers.
pub fn Bounds.is_weighted_sum(edit self, id: TermId) -> Bool {
  claim @keeps(old self)

  form = @form_of(id)
  form.bottom.degree() == 0
    and form.top.degree() <= 1
    and form.top.atoms().all(each => @terms.all[each] is :variable(_) | :layer(_))
}

fn Form.guess_extremes(self, ranges: Map<Atom, Interval>) -> (Fraction, Fraction)? {
  if @bottom.degree() == 0 or ranges.size > max_inputs { return none }
  if not (@top.can_bound(ranges) and @bottom.can_bound(ranges)) { return none }
  var found: (Fraction, Fraction)? = none
  for corner in 0..1 << ranges.size {
    var point = Map<Atom, Fraction>()
    for each, range in ranges {
      point[each] = try if ((corner >> point.size) & 1) == 0 { range.low } else { range.high }
    }

    (top, bottom) = (try @top.value_at(point), try @bottom.value_at(point))
    if not Operator.divide.can_apply(top, bottom) { return none }
    value = Operator.divide.apply(top, bottom) else continue
    (least, greatest) = found else (value, value)
    found = (least.min(value), greatest.max(value))
  }

  found
}

// Bounds the form by way of its distance from a number.
fn Form.bounds_around(self, center: Fraction, ranges: Map<Atom, Interval>) -> Interval {
  claim every w: World {
    every x: Number {
      if @is_worth(x, w) and polynomial.are_within(ranges, w) { result.has(x) }
    }
  }

  distance = @plus(Form(polynomial.constant(center.negated()))) else return interval.everything
  if not distance.top.can_bound(ranges) { return interval.everything }
  gap = distance.top.bounds(ranges).times(distance.bottom_range.inverse())
  prove every w: World {
    every x: Number {
      if @is_worth(x, w) and polynomial.are_within(ranges, w) {
        gap.has(x.minus(center.number())) and x.minus(center.number()).plus(center.number()) == x
      }
    }
  } by {
    number.divides(x.minus(center.number()), distance.bottom.worth(w))
    number.cancels(x, center.number())
  }

  gap.plus(interval.exactly(center))
}

fn Bounds.ranges_of(edit self, atoms: Set<Atom>) -> Map<Atom, Interval> {
  claim @keeps(old self)
  claim every w: World {
    if (old self).covers(w) and every each in atoms { w.defines(each) } {
      polynomial.are_within(result, w)
    }
  }

  var ranges = Map<Atom, Interval>()
  for each in atoms { ranges[each] = @of(each) }

  ranges
}

// Tightens the bounds on `top`, by writing it in terms of this fact's polynomial.
fn Fact.tightened(
  self,
  top: Polynomial,
  loose: Interval,
  ranges: Map<Atom, Interval>,
  stand_in: Atom,
) -> Interval {
  claim every w: World {
    if @can_tighten(top, ranges, stand_in, w) and loose.has(top.worth(w)) {
      result.has(top.worth(w))
    }
  }

  value = if @range.only_value() is some(only) { polynomial.constant(only) } else { atom(stand_in) }
  var range = copy loose
  for unwanted in @atoms {
    if not range.may_be_zero() or range.only_value() is not none or work.is_spent() { break }
    equal = top.rewritten(@known, value, unwanted)
    if not equal.can_bound(ranges) { continue }
    tight = equal.bounds(ranges)
    prove every w: World {
      if @can_tighten(top, ranges, stand_in, w) { tight.has(top.worth(w)) }
    } by {
      v = w.with_next(@known.worth(w))
      polynomial.ignores_next(top, w, @known.worth(w))
      prove polynomial.are_within(ranges, v), @known.worth(v) == value.worth(v)
    }

    range = range.intersection(tight)
  }

  range
}
