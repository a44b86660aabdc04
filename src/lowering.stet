// Turns a formula's expressions into terms.
import ./formula { Curve, Expression, Formula, Operator, Point, Span, Threshold, slope_between }
import ./fraction
import ./terms { Arms, Pick, TermId, Terms }

pub data Lowered {
  terms: Terms,
  values: List<TermId> = [],                   // One for each of the formula's nodes.
  threshold_spans: Map<TermId, Span> = Map(),  // Where each branch's test is first written.
}

pub fn lower(formula: Formula) -> Lowered {
  var lowered = Lowered { terms: Terms(formula.signals) }
  for node in formula.nodes {
    value = lowered.lower_expression(node.expression, formula.curves)
    lowered.values.push(value)
  }

  lowered
}

fn Lowered.lower_expression(edit self, expression: Expression, curves: [Curve]) -> TermId {
  match expression {
    :number(value) => @terms.constant(value)
    :signal(index) => @terms.variable(index)
    :negate(operand) => @terms.negated(@values[operand])
    :binary(operator, left, right) =>
      lower_operator(edit @terms, operator, @values[left], @values[right])
    :power(base, exponent) => @terms.power(@values[base], exponent)
    :lookup(curve, argument) => lower_curve(edit @terms, curves[curve], @values[argument])
    :branch(threshold, yes, no) => @choose(threshold, @values[yes], @values[no])
  }
}

// Returns a term that's `yes` where the threshold's relation holds, and `no` elsewhere.
pub fn Lowered.choose(edit self, threshold: Threshold, yes: TermId, no: TermId) -> TermId {
  comparison = @terms.compare(@values[threshold.left], @values[threshold.right])
  _ = @threshold_spans.get_or_insert(comparison.test, threshold.span)
  relation = threshold.relation
  below = if relation.if_below { yes } else { no }
  at = if relation.if_equal { yes } else { no }
  above = if relation.if_above { yes } else { no }
  arms = if comparison.is_reversed {
    Arms { below: above, at, above: below }
  } else {
    Arms { below, at, above }
  }

  @terms.branch(comparison.test, arms)
}

fn lower_operator(edit terms: Terms, operator: Operator, left: TermId, right: TermId) -> TermId {
  match operator {
    :add => terms.sum(left, right)
    :subtract => terms.difference(left, right)
    :multiply => terms.product(left, right)
    :divide => terms.quotient(left, right)
    :min => bend_at(edit terms, :least, left, right, if_less: left, if_more: right)
    :max => bend_at(edit terms, :greatest, left, right, if_less: right, if_more: left)
  }
}

fn bend_at(
  edit terms: Terms,
  pick: Pick,
  left: TermId,
  right: TermId,
  if_less: TermId,
  if_more: TermId,
) -> TermId {
  comparison = terms.compare(left, right)
  (below, above) = if comparison.is_reversed { (if_more, if_less) } else { (if_less, if_more) }
  terms.bend(pick, comparison.test, below, above)
}

fn lower_curve(edit terms: Terms, curve: Curve, argument: TermId) -> TermId {
  points = curve.points
  var pieces: List<TermId> = [terms.constant(points[0].y)]
  var least_slope = fraction.zero, greatest_slope = fraction.zero
  for i in 1..points.size {
    (from, to) = (points[i - 1], points[i])
    slope = slope_between(from, to)
    least_slope = least_slope.min(slope)
    greatest_slope = greatest_slope.max(slope)
    line = terms.shifted(terms.scaled(slope, argument), from.y.minus(slope.times(from.x)))
    pieces.push(terms.between(line, terms.constant(from.y), terms.constant(to.y)))
  }

  pieces.push(terms.constant(points[points.size - 1].y))
  body = join_pieces(edit terms, argument, pieces, points)
  terms.curve(argument, body, least_slope, greatest_slope)
}

// Makes a binary search among pieces, which have a point between each two.
fn join_pieces(edit terms: Terms, argument: TermId, pieces: [TermId], points: [Point]) -> TermId {
  if points.is_empty() { return pieces[0] }
  middle = points.size / 2
  if_less = join_pieces(edit terms, argument, pieces[..=middle], points[..middle])
  if_more = join_pieces(edit terms, argument, pieces[middle + 1..], points[middle + 1..])
  edge = terms.constant(points[middle].x)
  bend_at(edit terms, :either, argument, edge, if_less, if_more)
}
