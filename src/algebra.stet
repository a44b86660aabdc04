// Tightens the bounds on a sum by multiplying it out. Bounds alone can't see that x - x is 0, or
// that two branches meet along a threshold such as x + y = 1.
part of bounds

// An operand is treated as a single unknown if multiplying it out would pass these.
const max_monomials = 200
const max_degree = 24

// A term as a ratio of polynomials, whose atoms are terms. The bottom isn't zero where the term is
// defined.
data Form { top: Polynomial, bottom: Polynomial, bottom_range: Interval }

// An assumption, multiplied out: a polynomial, and bounds on its value.
data Fact { known: Polynomial, atoms: Set<Atom>, range: Interval }

fn Form.new(take top: Polynomial) -> Form {
  Form {
    top,
    bottom: polynomial.constant(fraction.one),
    bottom_range: interval.exactly(fraction.one),
  }
}

fn Form.size(self) -> Int { @top.size() + @bottom.size() - 1 }

fn Form.can_multiply(self, other: Form) -> Bool {
  degree = max(@top.degree(), @bottom.degree()) + max(other.top.degree(), other.bottom.degree())
  @size() * other.size() <= max_monomials and degree <= max_degree
}

fn Form.plus(self, other: Form) -> Form? {
  if @bottom == other.bottom {
    if @top.size() + other.top.size() > max_monomials { return none }
    return Form { top: @top.plus(other.top), bottom: @bottom, bottom_range: @bottom_range }
  }

  if not @can_multiply(other) { return none }
  Form {
    top: @top.times(other.bottom).plus(other.top.times(@bottom)),
    bottom: @bottom.times(other.bottom),
    bottom_range: @bottom_range.times(other.bottom_range),
  }
}

fn Form.times(self, other: Form) -> Form? {
  if not @can_multiply(other) { return none }
  Form {
    top: @top.times(other.top),
    bottom: @bottom.times(other.bottom),
    bottom_range: @bottom_range.times(other.bottom_range),
  }
}

// `range` bounds the form's own value.
fn Form.inverse(self, range: Interval) -> Form {
  Form { top: @bottom, bottom: @top, bottom_range: range.times(@bottom_range) }
}

fn Form.power(self, exponent: Size) -> Form? {
  var product = copy self
  for _ in 1..exponent { product = try product.times(self) }
  product
}

fn Bounds.form_of(edit self, id: TermId) -> Form {
  if @forms.get(id) is some(form) { return form }
  form = @multiply_out(id)
  @forms[id] = form
  form
}

fn Bounds.unexpanded(edit self, id: TermId) -> Form {
  Form(if @of(id).only_value() is some(value) { polynomial.constant(value) } else { atom(id) })
}

fn Bounds.multiply_out(edit self, id: TermId) -> Form {
  term = copy @terms.all[id]
  match term {
    :sum(a, b) => @join_forms(a, b, (left, right) => left.plus(right))
    :product(a, b) => @join_forms(a, b, (left, right) => left.times(right))
    :quotient(a, b) => {
      divisor = @of(b)
      @join_forms(a, b, (left, right) => left.times(right.inverse(divisor)))
    }
    :power(base, exponent) =>
      @form_of(base).power(exponent) else @unexpanded(base).power(exponent) else @unexpanded(id)
    else => if @possible_arms(term) is [arm] { @form_of(arm) } else { @unexpanded(id) }
  }
}

inline fn Bounds.join_forms(
  edit self,
  a: TermId,
  b: TermId,
  join: fn(Form, Form) -> Form?,
) -> Form {
  (left, right) = (@form_of(a), @form_of(b))
  if join(left, right) is some(form) { return form }
  partly = if left.size() < right.size() {
    join(left, @unexpanded(b))
  } else {
    join(@unexpanded(a), right)
  }

  partly else join(@unexpanded(a), @unexpanded(b)) else panic("two atoms are small enough")
}

fn Bounds.add_fact(edit self, test: TermId) {
  form = @multiply_out(test)
  range = @of(test).times(form.bottom_range)
  if form.top.size() > 1 {
    @facts.push(Fact { atoms: form.top.atoms(), known: form.top, range })
  }
}

// Algebra is slow, so it's only used where it could settle a sum's sign.
fn Bounds.is_worth_tightening(self, range: Interval) -> Bool {
  if range.has_both_signs() { return true }
  range.may_be_zero() and range.only_value() is none and @facts.any(fact => fact.range.skips_zero)
}

fn Bounds.tightened(edit self, id: TermId, loose: Interval) -> Interval {
  form = @multiply_out(id)
  atoms = form.top.atoms()
  var ranges = Map<Atom, Interval>()
  for each in atoms { ranges[each] = @of(each) }
  var top = form.top.bounds(ranges)

  // This atom stands for a fact's polynomial. No term has its id.
  stand_in = @terms.all.size
  for fact in @facts {
    if not atoms.has_all(fact.atoms) { continue }
    ranges[stand_in] = fact.range
    value = if fact.range.only_value() is some(only) {
      polynomial.constant(only)
    } else {
      atom(stand_in)
    }

    for unwanted in fact.atoms {
      if not top.may_be_zero() or top.only_value() is not none { break }
      top = top.intersection(form.top.rewritten(fact.known, value, unwanted).bounds(ranges))
    }
  }

  loose.intersection(top.times(form.bottom_range.inverse()))
}
