// Turns a formula's expressions into terms.
import ./formula {
  Curve, Expression, Formula, NodeId, Operator, ExactPage, Point, Threshold, slope_between,
  slope_of_line,
}
import ./fraction { Fraction }
import ./number { Number }
import ./terms { Arms, Pick, Term, TermId, Terms }
import ./world { World }

part proofs/lowering

pub data Lowered {
  terms: Terms,
  values: List<TermId> = [],  // One for each of the formula's nodes.
  tests: Map<Threshold, TermId> = Map(),
  layers: Set<NodeId> = Set(),
}

// Each node's term has the node's value, on every page where it has one.
pub spec fn Lowered.is_true_to(self, formula: Formula) -> Bool {
  formula.is_formed()
    and formula.is_rational()
    and @values.size == formula.nodes.size
    and @terms.variables == formula.signals
    and has_only_true_curves(@terms)
    and every w: World {
      if @terms.fits(w) { follows(@values, formula, w) }
    }
}

// The term of each node in `layers` is a layer.
pub fn lower(formula: Formula, layers: Set<NodeId> = Set()) -> Lowered {
  require formula.score < formula.nodes.size
  claim if formula.is_rational() { result.is_true_to(formula) }

  var lowered = Lowered { terms: Terms(formula.signals), layers }
  for id, node in formula.nodes {
    invariant lowered.values.size == id, lowered.terms.variables == formula.signals

    invariant every w: World {
      if formula.is_rational() and lowered.terms.fits(w) { follows(lowered.values, formula, w) }
    }

    var value = lowered.lower_expression(node.expression, formula)
    if layers.has(id) { value = lowered.terms.layer(value) }
    prove every w: World {
      if formula.is_rational() and lowered.terms.fits(w) {
        follows(lowered.values + [value], formula, w)
      }
    } by {
      one_more_node(lowered.values, value, formula, w)
    }

    lowered.values.push(value)
  }

  lowered
}

// Gives each node the term that it has on one page, with that page's values for the signals.
pub fn Lowered.move_to(edit self, formula: Formula, page: [Fraction]) {
  @values.clear()
  for node in formula.nodes {
    value = if node.expression is :signal(index) {
      @terms.constant(page[index])
    } else {
      @lower_expression(node.expression, formula)
    }

    @values.push(value)
  }
}

pub fn Lowered.lower_expression(edit self, expression: Expression, formula: Formula) -> TermId {
  claim @values == old @values,
    @terms.includes(old @terms),
    formula.has_parts_of(expression, @values.size)
  claim if has_only_true_curves(old @terms) { has_only_true_curves(@terms) }
  claim every w: World {
    if @terms.fits(w) and worth_in(expression, @values, formula, w) is some(x) { w.of(result) == x }
  }

  match expression {
    :number(value) => @terms.constant(value)
    :signal(index) => if index < formula.signals.size {
      @terms.variable(index)
    } else {
      panic("it's declared")
    }
    :negate(operand) => @terms.negated(@values[operand])
    :binary(operator, left, right) =>
      lower_operator(edit @terms, operator, @values[left], @values[right])
    :power(base, exponent) => @terms.power(@values[base], exponent)
    :call(function, argument) => @terms.call(function, @values[argument])
    :lookup(curve, argument) => lower_curve(edit @terms, formula.curves[curve], @values[argument])
    :branch(threshold, yes, no) => @choose(threshold, @values[yes], @values[no])
  }
}

// Returns a term that's `yes` where the threshold's relation holds, and `no` elsewhere.
pub fn Lowered.choose(edit self, threshold: Threshold, yes: TermId, no: TermId) -> TermId {
  claim @values == old @values, @terms.extends(old @terms)
  claim threshold.left < @values.size, threshold.right < @values.size
  claim every w: World {
    if @terms.fits(w)
        and w.of(@values[threshold.left]) is some(x)
        and w.of(@values[threshold.right]) is some(y)
        and w.of(if threshold.relation.is_true(x, y) { yes } else { no }) is some(z) {
      w.of(result) == z
    }
  }

  comparison = @terms.compare(@values[threshold.left], @values[threshold.right])
  @tests[threshold] = comparison.test
  relation = threshold.relation
  below = if relation.if_below { yes } else { no }
  at = if relation.if_equal { yes } else { no }
  above = if relation.if_above { yes } else { no }
  arms = if comparison.is_reversed {
    Arms { below: above, at, above: below }
  } else {
    Arms { below, at, above }
  }

  @terms.branch(comparison.test, arms)
}

fn lower_operator(edit terms: Terms, operator: Operator, left: TermId, right: TermId) -> TermId {
  claim terms.extends(old terms)
  claim every w: World {
    if terms.fits(w)
        and w.of(left) is some(x)
        and w.of(right) is some(y)
        and applied(operator, x, y, w) is some(z) {
      w.of(result) == z
    }
  }

  match operator {
    :add => terms.sum(left, right)
    :subtract => terms.difference(left, right)
    :multiply => terms.product(left, right)
    :divide => terms.quotient(left, right)
    :min => bend_at(edit terms, :least, left, right, if_less: left, if_more: right)
    :max => bend_at(edit terms, :greatest, left, right, if_less: right, if_more: left)
  }
}

fn bend_at(
  edit terms: Terms,
  pick: Pick,
  left: TermId,
  right: TermId,
  if_less: TermId,
  if_more: TermId,
) -> TermId {
  claim terms.extends(old terms)
  claim every w: World {
    if terms.fits(w)
        and w.of(left) is some(x)
        and w.of(right) is some(y)
        and picked(pick, x, y, if_less, if_more, w) is some(z) {
      w.of(result) == z
    }
  }

  comparison = terms.compare(left, right)
  (below, above) = if comparison.is_reversed { (if_more, if_less) } else { (if_less, if_more) }
  terms.bend(pick, comparison.test, below, above)
}

fn lower_curve(edit terms: Terms, curve: Curve, argument: TermId) -> TermId {
  claim terms.includes(old terms)
  claim if has_only_true_curves(old terms) { has_only_true_curves(terms) }
  claim every w: World {
    if terms.fits(w) and w.of(argument) is some(x) { w.of(result) == curve.worth(x) }
  }

  pieces = lower_pieces(edit terms, curve, argument)
  body = join_pieces(edit terms, argument, pieces, curve.points)
  prove every w: World {
    if terms.fits(w) and w.of(argument) is some(x) { w.of(body) == curve.worth(x) }
  }

  (least, greatest) = slope_limits(curve)
  spec before = terms
  id = terms.curve(curve.name, argument, body, least, greatest)
  proof if has_only_true_curves(before) {
    one_more_curve(before, terms, curve, argument, body, least, greatest)
  }

  id
}

fn slope_limits(curve: Curve) -> (Fraction, Fraction) {
  claim curve.has_slopes_within(result.0.number(), result.1.number())

  points = curve.points
  var least = fraction.zero, greatest = fraction.zero
  for i in 1..points.size {
    invariant every j in 1..i {
      slope_of_line(points[j - 1], points[j]).is_between(least.number(), greatest.number())
    }

    slope = slope_between(points[i - 1], points[i])
    (least, greatest) = (least.min(slope), greatest.max(slope))
  }

  (least, greatest)
}

// Returns a term for each line of the curve, and for its two flat ends.
fn lower_pieces(edit terms: Terms, curve: Curve, argument: TermId) -> List<TermId> {
  claim terms.extends(old terms), result.size == curve.points.size + 1
  claim every w: World {
    if terms.fits(w) and w.of(argument) is some(x) { are_on_curve(result, curve, x, w) }
  }

  points = curve.points
  var pieces = List<TermId>()
  for i in 0..points.size + 1 {
    invariant terms.extends(old terms), pieces.size == i

    pieces.push(lower_piece(edit terms, curve, i, argument))
  }

  pieces
}

fn lower_piece(edit terms: Terms, curve: Curve, next: Size, argument: TermId) -> TermId {
  claim terms.extends(old terms)
  claim every w: World {
    if terms.fits(w) and w.of(argument) is some(x) and curve.spans(next, x) {
      w.of(result) == curve.worth(x)
    }
  } by {
    formula.on_piece(curve, next, w.number(argument))
    if 0 < next < curve.points.size { formula.on_line(curve, next, w.number(argument)) }
  }

  points = curve.points
  if next == 0 { return terms.constant(points[0].y) }
  from = points[next - 1]
  to = points.get(next) else return terms.constant(from.y)
  slope = slope_between(from, to)
  line = terms.shifted(terms.scaled(slope, argument), from.y.minus(slope.times(from.x)))
  terms.between(line, terms.constant(from.y), terms.constant(to.y))
}

// Makes a binary search among pieces, which have a point between each two.
fn join_pieces(edit terms: Terms, argument: TermId, pieces: [TermId], points: [Point]) -> TermId {
  require pieces.size == points.size + 1
  claim terms.extends(old terms)
  claim every w: World {
    every y: Number {
      if terms.fits(w) and w.of(argument) is some(x) and are_all_worth(pieces, points, x, y, w) {
        w.of(result) == y
      }
    }
  }

  if points.is_empty() { return pieces[0] }
  middle = points.size / 2
  if_less = join_pieces(edit terms, argument, pieces[..=middle], points[..middle])
  if_more = join_pieces(edit terms, argument, pieces[middle + 1..], points[middle + 1..])
  edge = terms.constant(points[middle].x)
  bend_at(edit terms, :either, argument, edge, if_less, if_more)
}
