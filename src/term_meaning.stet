// What a term is worth, given its operands' values. None of this is built into the program.
part of terms

pub spec fn side_of(x: Number) -> Side { side_from(x, number.zero()) }

// Where x is, compared with y.
pub inline spec fn side_from(x: Number, y: Number) -> Side {
  if x.is_below(y) { :below } else if x == y { :at } else { :above }
}

// A term is undefined where it divides by zero, or where what Term says of it isn't so. A call's
// value is seldom a fraction, so it has none here, and no claim says anything about a term that
// needs it.
pub spec fn Term.worth(self, w: World) -> Number? {
  match self {
    :constant(value) => value.number()
    :variable(index) => w.at(index)
    :sum(a, b) => (try w.of(a)).plus(try w.of(b))
    :product(a, b) => (try w.of(a)).times(try w.of(b))
    :quotient(a, b) => w.quotient(try w.of(a), try w.of(b))
    :power(base, exponent) => (try w.of(base)).power(exponent)
    :call(_, _) => none
    :branch(test, arms) => branch_worth(test, arms, w)
    :bend(pick, test, below, above) => bend_worth(pick, test, below, above, w)
    :curve(_, argument, body, _, _) => if w.defines(argument) { w.of(body) } else { none }
    :between(exact, a, b) => between_worth(exact, a, b, w)
    :layer(body) => w.of(body)
  }
}

pub spec fn Term.has_operand(self, id: TermId) -> Bool {
  match self {
    :constant(_) | :variable(_) => false
    :power(base, _) | :call(_, base) | :layer(base) => id == base
    :sum(a, b) | :product(a, b) | :quotient(a, b) | :curve(_, a, b, _, _) => id == a or id == b
    :branch(test, arms) => id == test or id == arms.below or id == arms.at or id == arms.above
    :bend(_, a, b, c) | :between(a, b, c) => id == a or id == b or id == c
  }
}

// It uses all of its operands on every page.
pub spec fn Term.is_arithmetic(self) -> Bool {
  self is :constant(_) | :variable(_) | :sum(_, _) | :product(_, _) | :quotient(_, _) | :power(_, _)
}

pub spec fn branch_worth(test: TermId, arms: Arms, w: World) -> Number? {
  w.of(arms.on(side_of(try w.of(test))))
}

pub spec fn bend_worth(
  pick: Pick,
  test: TermId,
  below: TermId,
  above: TermId,
  w: World,
) -> Number? {
  side = side_of(try w.of(test))
  x = try w.of(if side == :below { below } else { above })
  is_picked = match pick {
    :least => x == (try w.of(below)).min(try w.of(above))
    :greatest => x == (try w.of(below)).max(try w.of(above))
    :either => true
  }

  if is_picked and (side != :at or w.of(below) == x) { x } else { none }
}

pub spec fn between_worth(exact: TermId, a: TermId, b: TermId, w: World) -> Number? {
  x = try w.of(exact)
  if x.is_among(try w.of(a), try w.of(b)) { x } else { none }
}

// The world has the right value for each of these terms.
pub spec fn Terms.fits(self, w: World) -> Bool {
  opaque
  every id in 0..@all.size { w.of(id) == @all[id].worth(w) }
}

// The world is a real page, with whole values where they're declared, and has just these terms.
pub spec fn Terms.is_page(self, w: World) -> Bool {
  opaque

  claim if result { @fits(w) and not w.is_total and w.values.size == @all.size }

  @fits(w) and not w.is_total and w.values.size == @all.size and are_whole(@variables, w)
}

pub spec fn are_whole(variables: [Signal], w: World) -> Bool {
  every i, variable in variables { not variable.is_whole or w.at(i).is_whole() }
}

// Between two worlds, each curve changes no more slowly or quickly than its slopes allow.
pub spec fn Terms.has_true_curves(self, w: World, v: World) -> Bool {
  opaque
  every term in @all { term.is_true_curve(w, v) }
}

pub spec fn Term.is_true_curve(self, w: World, v: World) -> Bool {
  :curve(_, argument, body, least, greatest) = self else return true
  if not (w.defines(argument) and v.defines(argument) and w.defines(body) and v.defines(body)) {
    return true
  }

  run = v.number(argument).minus(w.number(argument))
  v.number(body)
    .minus(w.number(body))
    .is_among(least.number().times(run), greatest.number().times(run))
}

// It's `earlier` with some more terms.
pub spec fn Terms.includes(self, earlier: Terms) -> Bool {
  opaque

  claim if result {
    @variables == earlier.variables and @signal_count == earlier.signal_count
  }

  earlier.all.is_prefix_of(@all)
    and @variables == earlier.variables
    and @signal_count == earlier.signal_count
}

// The same, where none of them is a curve.
pub spec fn Terms.extends(self, earlier: Terms) -> Bool {
  opaque

  claim if result { @includes(earlier) }

  @includes(earlier)
    and every id in earlier.all.size..@all.size { @all[id] is not :curve(_, _, _, _, _) }
}

pub spec fn total_of(parts: [TermId], w: World) -> Number {
  last = parts.last() else return number.zero()
  total_of(parts[..parts.size - 1], w).plus(w.number(last))
}
