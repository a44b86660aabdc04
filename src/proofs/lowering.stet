// Why each expression's term has the expression's value.
part of lowering

// An expression's value, if its operands have those of their terms.
spec fn worth_in(expression: Expression, values: [TermId], given: Formula, w: World) -> Number? {
  match expression {
    :number(value) => value.number()
    :signal(index) => w.at(index)
    :negate(a) => (try w.of(try values.get(a))).negated()
    :binary(operator, a, b) =>
      applied(operator, try w.of(try values.get(a)), try w.of(try values.get(b)), w)
    :power(base, exponent) => (try w.of(try values.get(base))).power(exponent)
    :call(_, _) => none
    :lookup(curve, argument) =>
      (try given.curves.get(curve)).worth(try w.of(try values.get(argument)))
    :branch(threshold, yes, no) => {
      left = try w.of(try values.get(threshold.left))
      right = try w.of(try values.get(threshold.right))
      w.of(try values.get(if threshold.relation.is_true(left, right) { yes } else { no }))
    }
  }
}

spec fn applied(operator: Operator, a: Number, b: Number, w: World) -> Number? {
  if operator == :divide { w.quotient(a, b) } else { operator.worth(a, b) }
}

// These terms have the values of the first nodes. If a division by zero gives zero, all have one.
pub spec fn follows(values: [TermId], given: Formula, w: World) -> Bool {
  opaque
  (not w.is_total or every id in values { w.defines(id) }) and every page: ExactPage {
    if w.is_at(page.values) { has_worths(values, given, page, w) }
  }
}

pub spec fn has_worths(values: [TermId], given: Formula, page: ExactPage, w: World) -> Bool {
  every id in 0..values.size {
    given.worth(id, page) is not some(x) or w.of(values[id]) == x
  }
}

pub proof fn follows_on(values: [TermId], given: Formula, page: ExactPage, w: World) {
  require follows(values, given, w), w.is_at(page.values)
  claim has_worths(values, given, page, w)
  claim not w.is_total or every id in values { w.defines(id) }
}

proof fn one_more_node(values: [TermId], value: TermId, given: Formula, w: World) {
  require given.is_rational(), follows(values, given, w), values.size < given.nodes.size

  spec expression = given.nodes[values.size].expression

  require given.has_parts_of(expression, values.size)
  require worth_in(expression, values, given, w) is not some(x) or w.of(value) == x

  claim follows(values + [value], given, w)
}

// What `bend_at` is worth, when its two sides are x and y.
spec fn picked(
  pick: Pick,
  x: Number,
  y: Number,
  if_less: TermId,
  if_more: TermId,
  w: World,
) -> Number? {
  z = try w.of(if x.is_below(y) { if_less } else { if_more })
  is_picked = match pick {
    :least => z == (try w.of(if_less)).min(try w.of(if_more))
    :greatest => z == (try w.of(if_less)).max(try w.of(if_more))
    :either => true
  }

  if is_picked and (x != y or w.of(if_less) == z) { z } else { none }
}

pub spec fn has_only_true_curves(given: Terms) -> Bool {
  every w: World {
    every v: World {
      if given.fits(w) and given.fits(v) { given.has_true_curves(w, v) }
    }
  }
}

proof fn one_more_curve(
  before: Terms,
  after: Terms,
  curve: Curve,
  argument: TermId,
  body: TermId,
  least: Fraction,
  greatest: Fraction,
) {
  spec term = Term.curve(curve.name, argument, body, least, greatest)

  require has_only_true_curves(before),
    after.includes(before),
    after.all == before.all or after.all == before.all + [term]
  require curve.has_slopes_within(least.number(), greatest.number())
  require every w: World {
    if before.fits(w) and w.of(argument) is some(x) { w.of(body) == curve.worth(x) }
  }

  claim has_only_true_curves(after)

  prove every w: World {
    every v: World {
      if after.fits(w) and after.fits(v) { after.has_true_curves(w, v) }
    }
  } by {
    formula.curve_is_no_steeper(
      curve,
      w.number(argument),
      v.number(argument),
      least.number(),
      greatest.number(),
    )
    prove before.has_true_curves(w, v), term.is_true_curve(w, v)
    unfold before.has_true_curves(w, v)
  }
}

spec fn are_on_curve(pieces: [TermId], curve: Curve, x: Number, w: World) -> Bool {
  every i in 0..pieces.size { not curve.spans(i, x) or w.of(pieces[i]) == curve.worth(x) }
}

// Each piece whose ends x is between is worth y.
spec fn are_all_worth(pieces: [TermId], points: [Point], x: Number, y: Number, w: World) -> Bool {
  pieces.size == points.size + 1 and every i in 0..pieces.size {
    if (i == 0 or points[i - 1].x.number().is_at_most(x))
        and (i == points.size or x.is_at_most(points[i].x.number())) {
      w.of(pieces[i]) == y
    }
  }
}

// The world of a page, for terms that were added to a formula's.
pub spec fn world_of(
  given: Formula,
  lowered: Lowered,
  later: Terms,
  page: ExactPage,
  is_total: Bool,
) -> World {
  opaque

  require lowered.is_true_to(given), later.includes(lowered.terms), given.admits(page)
  claim later.fits(result),
    result.point == page.values,
    result.is_at(page.values),
    result.is_total == is_total
  claim is_total or later.is_page(result)
  claim has_worths(lowered.values, given, page, result)
  claim not is_total or every id in lowered.values { result.defines(id) }

  w = later.world_at(page.values, is_total)
  proof {
    world.is_at_its_point(w, page.values)
    follows_on(lowered.values, given, page, w)
  }

  w
}
