// What each of the things that a Bounds holds says about a page.
part of bounds

spec fn are_known(known: Map<TermId, Interval>, w: World) -> Bool {
  every id, range in known { w.of(id) is not some(x) or range.has(x) }
}

spec fn are_forms(forms: Map<TermId, Form>, w: World) -> Bool {
  every id, form in forms { w.of(id) is not some(x) or form.is_worth(x, w) }
}

spec fn are_facts(facts: [Fact], w: World) -> Bool {
  every fact in facts { fact.is_true(w) }
}

spec fn Fact.is_true(self, w: World) -> Bool {
  @known.is_defined(w) and @range.has(@known.worth(w))
}

spec fn Form.is_worth(self, x: Number, w: World) -> Bool {
  opaque
  bottom = @bottom.worth(w)
  @top.is_defined(w)
    and @bottom.is_defined(w)
    and bottom != number.zero()
    and @bottom_range.has(bottom)
    and @top.worth(w) == x.times(bottom)
}

spec fn Join.worth(self, x: Number, y: Number) -> Number? {
  match self {
    :sum => x.plus(y)
    :product => x.times(y)
    :quotient(divisor) => if divisor.has(y) and y != number.zero() { x.over(y) } else { none }
  }
}

spec fn are_others_within(ranges: Map<Atom, Interval>, stand_in: Atom, w: World) -> Bool {
  every each, range in ranges { each == stand_in or range.has(w.number(each)) }
}

spec fn Fact.can_tighten(
  self,
  top: Polynomial,
  ranges: Map<Atom, Interval>,
  stand_in: Atom,
  w: World,
) -> Bool {
  @is_true(w)
    and top.is_defined(w)
    and stand_in == w.values.size
    and ranges.get(stand_in) == @range
    and are_others_within(ranges, stand_in, w)
}

proof fn shares_make_one(x: Number, rest: Number) {
  spec sum = x.plus(rest)
  claim sum == number.zero() or x.over(sum) == number.one().minus(rest.over(sum))

  number.inversion(sum)
  number.distributes(sum.inverse(), x, rest)
  number.cancels(x.over(sum), rest.over(sum))
}

proof fn fractions_add(x: Number, a: Number, y: Number, b: Number) {
  claim x.times(a).plus(y.times(a)) == x.plus(y).times(a)
  claim x.times(a).times(b).plus(y.times(b).times(a)) == x.plus(y).times(a.times(b))

  number.distributes(a, x, y)
  number.distributes(a.times(b), x, y)
  number.products_regroup(x, a, b)
}
