// Facts about growing lists of terms, the worlds that fit them, and weighted sums of them.
part of terms

spec fn is_interned(all: [Term], ids: Map<Term, TermId>) -> Bool {
  opaque
  all.size > 0
    and all[0] == :constant(fraction.zero)
    and (every term, id in ids { id < all.size and all[id] == term })
    and every id in 0..all.size { all[id].last_operand() < id }
}

// The prover applies these by itself.
proof fn zero_is_first(terms: Terms, w: World) {
  about terms.fits(w)
  claim if terms.fits(w) { w.of(zero) == number.zero() }
}

proof fn has_its_worth(terms: Terms, w: World, id: Int) {
  about terms.fits(w), terms.all[id]
  claim if terms.fits(w) and 0 <= id < terms.all.size { w.of(id) == terms.all[id].worth(w) }
}

proof fn is_whole_on_a_page(terms: Terms, w: World, i: Int) {
  about terms.is_page(w), terms.variables[i]
  claim if terms.is_page(w) and 0 <= i < terms.variables.size and terms.variables[i].is_whole {
    w.at(i).is_whole()
  }
}

proof fn fits_earlier(later: Terms, earlier: Terms, w: World) {
  about later.includes(earlier), later.fits(w)
  claim if later.includes(earlier) and later.fits(w) { earlier.fits(w) }
}

proof fn inclusions_chain(a: Terms, b: Terms, c: Terms) {
  about c.includes(b), b.includes(a)
  claim if c.includes(b) and b.includes(a) { c.includes(a) }
}

proof fn extensions_chain(a: Terms, b: Terms, c: Terms) {
  about c.extends(b), b.extends(a)
  claim if c.extends(b) and b.extends(a) { c.extends(a) }
}

proof fn includes_itself(a: Terms) {
  about a.includes(a)
  claim a.includes(a)
}

proof fn extends_itself(a: Terms) {
  about a.extends(a)
  claim a.extends(a)
}

proof fn curves_stay_true(later: Terms, earlier: Terms, w: World, v: World) {
  about later.extends(earlier), later.has_true_curves(w, v)
  claim if later.extends(earlier) and earlier.has_true_curves(w, v) { later.has_true_curves(w, v) }
}

pub proof fn is_an_earlier_curve(earlier: Terms, later: Terms, id: Int, w: World, v: World) {
  require later.includes(earlier), earlier.has_true_curves(w, v), 0 <= id < earlier.all.size
  claim id < later.all.size and later.all[id].is_true_curve(w, v)
}

spec fn Terms.is_explored(self, id: TermId, seen: Set<TermId>) -> Bool {
  id < @all.size and every operand: TermId {
    if @all[id].has_operand(operand) { seen.has(operand) }
  }
}

// The world that has this point, and works out each term in turn.
pub spec fn Terms.world_at(self, point: [Number], is_total: Bool) -> World {
  opaque

  claim @fits(result),
    result.point == point,
    result.is_total == is_total,
    result.values.size == @all.size

  @first_values(World { point, values: [], is_total }, @all.size)
}

spec fn Terms.first_values(self, start: World, count: Int) -> World {
  require 0 <= count <= @all.size, start.values.size == 0
  claim result.point == start.point, result.is_total == start.is_total, result.values.size == count
  claim every id in 0..count { result.of(id) == @all[id].worth(result) }

  if count == 0 { return start }
  earlier = @first_values(start, count - 1)
  next = @all[count - 1].worth(earlier)
  prove every id in 0..count {
    @all[id].worth(earlier.with_next(next)) == @all[id].worth(earlier)
  } by {
    ignores_later(@all[id], earlier, next)
  }

  earlier.with_next(next)
}

// The same page, with values for some later terms too.
pub spec fn Terms.extended(self, earlier: Terms, w: World) -> World {
  opaque

  require @includes(earlier), earlier.is_page(w)
  claim @is_page(result)
  claim every i: Size { result.at(i) == w.at(i) }
  claim every id: TermId { not w.defines(id) or result.of(id) == w.of(id) }

  v = @world_at(w.point, false)
  prove every i: Size { v.at(i) == w.at(i) }
  proof worlds_agree(earlier, w, v, earlier.all.size)
  v
}

proof fn worlds_agree(terms: Terms, w: World, v: World, count: Int) {
  require terms.fits(w), terms.fits(v), w.is_total == v.is_total, 0 <= count <= terms.all.size
  require every i: Size { v.at(i) == w.at(i) }
  claim every id in 0..count { v.of(id) == w.of(id) }

  if count > 0 {
    term = terms.all[count - 1]
    worlds_agree(terms, w, v, count - 1)
    prove term.last_operand() < count - 1
  }
}

proof fn ignores_later(term: Term, w: World, next: Number?) {
  require term.last_operand() < w.values.size
  claim term.worth(w.with_next(next)) == term.worth(w)
}

proof fn side_of_scaled_gap(x: Number, y: Number, divisor: Number) {
  require divisor != number.zero()
  claim side_of(x.minus(y).over(divisor))
    == if divisor.is_below(number.zero()) { side_from(y, x) } else { side_from(x, y) }

  number.cancels(x, y)
  number.inverse_sign(divisor)
  number.scaling_keeps_order(number.zero(), x.minus(y), divisor.inverse())
}

spec fn are_defined(parts: [(TermId, Fraction)], w: World) -> Bool {
  every part in parts { w.defines(part.0) }
}

spec fn weighted(parts: [(TermId, Fraction)], w: World) -> Number {
  (id, weight) = parts.first() else return number.zero()
  weight.number().times(w.number(id)).plus(weighted(parts[1..], w))
}

proof fn one_more_part(parts: [(TermId, Fraction)], part: (TermId, Fraction), w: World) {
  spec share = part.1.number().times(w.number(part.0))
  claim weighted(parts + [part], w) == weighted(parts, w).plus(share)

  if parts.first() is some((id, weight)) {
    one_more_part(parts[1..], part, w)
    number.sums_regroup(weight.number().times(w.number(id)), weighted(parts[1..], w), share)
  }
}

spec fn weight_of(weights: Map<TermId, Fraction>, id: Int) -> Number {
  if TermId.of(id) is some(key) and weights.get(key) is some(weight) {
    weight.number()
  } else {
    number.zero()
  }
}

// The weighted sum of the terms whose ids are below `end`.
spec fn weighted_below(weights: Map<TermId, Fraction>, end: Int, w: World) -> Number {
  if end <= 0 { return number.zero() }
  weighted_below(weights, end - 1, w).plus(weight_of(weights, end - 1).times(w.number(end - 1)))
}

spec fn Flattening.is_defined(self, w: World) -> Bool {
  are_defined(@parts, w) and every id, _ in @waiting { w.defines(id) }
}

spec fn Flattening.worth(self, w: World) -> Number {
  weighted(@parts, w).plus(@offset.number()).plus(weighted_below(@waiting, w.values.size, w))
}

proof fn nothing_waits(weights: Map<TermId, Fraction>, end: Int, w: World) {
  require weights.size == 0
  claim weighted_below(weights, end, w) == number.zero()

  if end > 0 { nothing_waits(weights, end - 1, w) }
}

proof fn one_weight_differs(
  a: Map<TermId, Fraction>,
  b: Map<TermId, Fraction>,
  end: Int,
  id: TermId,
  extra: Number,
  w: World,
) {
  require every other: TermId { other == id or a.get(other) == b.get(other) }
  require weight_of(b, id).times(w.number(id)) == weight_of(a, id).times(w.number(id)).plus(extra)

  spec before = weighted_below(a, end, w)
  claim weighted_below(b, end, w) == if id < end { before.plus(extra) } else { before }

  if end > 0 {
    one_weight_differs(a, b, end - 1, id, extra, w)
    number.sums_swap(
      weighted_below(a, end - 1, w),
      weight_of(a, end - 1).times(w.number(end - 1)),
      extra,
    )
  }
}
