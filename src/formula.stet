// A ranking formula, and the score that it gives to a page.
import ./fraction { Fraction }
import ./functions { Fault, Function }
import ./interval { Interval }
import ./number { Number }
import ./work { Work }

part constructs, meaning, proofs/formula

// Byte offsets in the formula's source.
pub data Span { start: Size, end: Size }

pub type Direction = increasing | decreasing

// A signal with no direction may move the score either way.
pub data Signal { name: Text, low: Fraction, high: Fraction, is_whole: Bool, direction: Direction? }

pub fn Signal.allows(self, value: Fraction) -> Bool {
  claim if result { @admits(value.number()) }

  not value.is_below(@low) and not @high.is_below(value) and (value.is_whole() or not @is_whole)
}

// A value for each signal, in the order that they're declared.
pub type Page = List<Fraction>

pub data Point { x: Fraction, y: Fraction }

// Straight lines join the points, whose x's rise. It's flat before the first and after the last.
pub data Curve { name: Text, points: List<Point> }
  where points.size > 0
    and every i in 1..points.size { points[i - 1].x.is_below_for_free(points[i].x) }

pub fn slope_between(from: Point, to: Point) -> Fraction {
  claim result.number() == slope_of_line(from, to)

  to.y.minus(from.y).over(to.x.minus(from.x))
}

pub fn Curve.at(self, x: Fraction) -> Fraction {
  claim result.number() == @worth(x.number())

  next = @find_piece(x)
  proof on_piece(self, next, x.number())
  if next == 0 { return @points[0].y }
  from = @points[next - 1]
  to = @points.get(next) else return from.y
  from.y.plus(slope_between(from, to).times(x.minus(from.x)))
}

// This is `partition_point`, whose claims don't reach a test that may allocate.
fn Curve.find_piece(self, x: Fraction) -> Int {
  claim @spans(result, x.number())

  var low = 0, high = @points.size
  while low < high {
    invariant low == 0 or @points[low - 1].x.number().is_at_most(x.number())
    invariant high == @points.size or x.number().is_at_most(@points[high].x.number())

    middle = (low + high) / 2
    if @points[middle].x.is_below(x) { low = middle + 1 } else { high = middle }
  }

  low
}

pub type Operator = add | subtract | multiply | divide | min | max

// The columns say whether it holds when the left side is below, equal to or above the right.
pub table Relation | symbol: Str | if_below: Bool | if_equal: Bool | if_above: Bool {
  less             | "<"         | true           | false          | false
  at_most          | "<="        | true           | true           | false
  equal            | "=="        | false          | true           | false
  not_equal        | "!="        | true           | false          | true
  at_least         | ">="        | false          | true           | true
  greater          | ">"         | false          | false          | true
}

pub fn Relation.holds(self, left: Fraction, right: Fraction) -> Bool {
  claim result == @is_true(left.number(), right.number())

  if left.is_below(right) {
    @if_below
  } else if right.is_below(left) {
    @if_above
  } else {
    @if_equal
  }
}

// A position in a formula's nodes.
pub type NodeId = Size

pub data Threshold { left: NodeId, relation: Relation, right: NodeId, span: Span }

pub type Expression =
  | number(Fraction)
  | signal(Size)
  | negate(NodeId)
  | binary(Operator, left: NodeId, right: NodeId)
  | power(base: NodeId, exponent: Size)
  | call(Function, argument: NodeId)
  | lookup(curve: Size, argument: NodeId)
  | branch(Threshold, yes: NodeId, no: NodeId)

pub fn Expression.operands(self) -> List<NodeId> {
  match self {
    :number(_) | :signal(_) => []
    :negate(operand) | :power(operand, _) | :call(_, operand) | :lookup(_, operand) => [operand]
    :binary(_, left, right) => [left, right]
    :branch(threshold, yes, no) => [threshold.left, threshold.right, yes, no]
  }
}

// How it may have no value though its operands do, and which operand would cause that.
pub fn Expression.fault(self) -> (Fault, NodeId)? {
  match self {
    :binary(:divide, _, divisor) => (Fault.division, divisor)
    :call(function, argument) => (try function.fault(), argument)
    else => none
  }
}

// If it's a part of a construct, it has that one's position in the formula's list.
pub data Node { expression: Expression, span: Span, construct: Size? = none }

// Each node comes after its operands. All the uses of a `let` share its node.
pub data Formula {
  signals: List<Signal>,
  curves: List<Curve>,
  nodes: List<Node>,
  score: NodeId,
  constructs: List<Construct> = [],
  token_count: Size = 0,
  table_names: Map<Span, Text> = Map(),  // For each row of a `steps` table.
  own_names: Set<Text> = Set(),          // All that the file declares.
}

// Whether it has a logarithm, a root or an exponential.
pub fn Formula.has_calls(self) -> Bool {
  claim result == not @is_rational()

  @nodes.any(node => node.expression is :call(_, _))
}

// What a node is worth on a page.
pub type Value =
  | exact(Fraction)
  | within(Interval)  // It isn't known to be a fraction.
  | undefined  // Working it out divides by zero, or takes a logarithm or a root that doesn't exist.
  // It may have a value or not. Its numbers are too long, or it has a call and wasn't estimated, or
  // it rests on a close call or a tie that the digits haven't settled.
  | unknown

pub fn Value.range(self) -> Interval? {
  match self {
    :exact(value) => interval.exactly(value)
    :within(range) => range
    :undefined | :unknown => none
  }
}

pub fn Value.fraction(self) -> Fraction? {
  if self is :exact(value) { value } else { none }
}

// Returns each node's value. One that isn't exact doesn't spread from a branch that isn't taken.
pub fn Formula.values(self, page: [Fraction]) -> List<Value> {
  claim result.size == @nodes.size, @has_worths(page, result)

  Work.spend(40 * @nodes.size)
  var values = List<Value>()
  for node in @nodes { values.push(@evaluate(node.expression, page, values)) }

  values
}

pub fn Formula.score_of(self, page: [Fraction]) -> Value {
  // Unless it's unknown, it's the exact score by meaning.stet, and is undefined just when that
  // divides by zero.
  claim result.agrees_with(@exact_score(exact(page)))

  @values(page)[@score]
}

fn Formula.evaluate(self, expression: Expression, page: [Fraction], values: [Value]) -> Value {
  claim if @has_worths(page, values) {
    result.agrees_with(@worth_of(expression, values.size, exact(page)))
  }

  match expression {
    :number(value) => :exact(value)
    :signal(index) => :exact(page[index])
    :negate(operand) => {
      :exact(x) = values[operand] else return values[operand]
      if x.length().is_affordable() { :exact(x.negated()) } else { :unknown }
    }
    :binary(operator, left, right) => match (values[left], values[right]) {
      (:undefined, _) | (_, :undefined) => :undefined
      (_, :exact(y)) if operator == :divide and y.is_zero() => :undefined
      (:exact(x), :exact(y)) if operator.can_apply(x, y) =>
        :exact(operator.apply(x, y) else panic("the divisor isn't zero"))
      else => :unknown
    }
    :power(base, exponent) => {
      :exact(x) = values[base] else return values[base]
      if x.length_of_power(exponent).is_affordable() { :exact(x.power(exponent)) } else { :unknown }
    }
    :call(_, _) => :unknown  // It takes estimates.stet to say more.
    :lookup(curve, argument) => {
      :exact(x) = values[argument] else return values[argument]
      if x.length().is_affordable(count: 3) { :exact(@curves[curve].at(x)) } else { :unknown }
    }
    :branch(threshold, yes, no) => match (values[threshold.left], values[threshold.right]) {
      (:undefined, _) | (_, :undefined) => :undefined
      (:exact(x), :exact(y)) if Operator.subtract.can_apply(x, y) =>
        values[if threshold.relation.holds(x, y) { yes } else { no }]
      else => :unknown
    }
  }
}

pub fn Threshold.holds(self, values: [Value]) -> Bool? {
  @relation.holds(try values[@left].fraction(), try values[@right].fraction())
}

pub fn Operator.can_apply(self, left: Fraction, right: Fraction) -> Bool {
  (a, b) = (left.length(), right.length())
  (if self == :divide { a.divided(b) } else { a.joined(b) }).is_affordable()
}

pub fn Operator.apply(self, left: Fraction, right: Fraction) -> Fraction? {
  claim number_of(result) == @worth(left.number(), right.number())

  match self {
    :add => left.plus(right)
    :subtract => left.minus(right)
    :multiply => left.times(right)
    :divide => if right.is_zero() { none } else { left.over(right) }
    :min => left.min(right)
    :max => left.max(right)
  }
}
