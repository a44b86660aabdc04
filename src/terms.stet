// The algebra that the analysis works in. A score is a term, and so are its slopes and its jumps.
// Equal terms share an id, and each term comes after its operands.
import ./formula { Signal }
import ./fraction { Fraction }
import ./functions { Function }
import ./number { Number }
import ./work { Work }
import ./world { World }

part comparisons, term_meaning, proofs/terms

pub type TermId = Size

pub const zero: TermId = 0

// Where a test's value is, compared with zero.
pub type Side = below | at | above

pub data Arms { below: TermId, at: TermId, above: TermId }

pub fn Arms.on(self, side: Side) -> TermId {
  match side {
    :below => @below
    :at => @at
    :above => @above
  }
}

pub fn Arms.map(self, f: fn(TermId) -> TermId) -> Arms {
  Arms { below: f(@below), at: f(@at), above: f(@above) }
}

// Which arm a bend's test picks, if that's always the smaller or the larger.
pub type Pick = least | greatest | either

pub type Term =
  | constant(Fraction)
  | variable(Size)
  | sum(TermId, TermId)
  | product(TermId, TermId)
  | quotient(TermId, TermId)
  | power(base: TermId, exponent: Size)
  | call(Function, argument: TermId)
  // This may jump where its test is zero. Only the arm that's taken has to be defined.
  | branch(test: TermId, Arms)
  // The arms of this meet where its test is zero, so either will do there.
  | bend(Pick, test: TermId, below: TermId, above: TermId)
  // This equals `body`, a function of `argument` that has no jumps and whose slope has these
  // limits.
  | curve(
    name: Text,
    argument: TermId,
    body: TermId,
    least_slope: Fraction,
    greatest_slope: Fraction,
  )
  // This equals `exact`, and wherever it's used, it's also known to lie between the other two.
  | between(exact: TermId, TermId, TermId)
  // This equals its body, but algebra treats it as one unknown, whose bounds get more care.
  | layer(body: TermId)

pub fn Term.operands(self) -> List<TermId> {
  claim every id: TermId { result.has(id) == @has_operand(id) }

  claim every w: World {
    if @is_arithmetic() and @worth(w) is not none {
      every id in result { w.defines(id) }
    }
  }

  match self {
    :constant(_) | :variable(_) => []
    :power(base, _) | :call(_, base) | :layer(base) => [base]
    :sum(a, b) | :product(a, b) | :quotient(a, b) | :curve(_, a, b, _, _) => [a, b]
    :branch(test, arms) => [test, arms.below, arms.at, arms.above]
    :bend(_, a, b, c) | :between(a, b, c) => [a, b, c]
  }
}

// The highest id that it uses, or -1.
fn Term.last_operand(self) -> Int {
  match self {
    :constant(_) | :variable(_) => -1
    :power(base, _) | :call(_, base) | :layer(base) => base
    :sum(a, b) | :product(a, b) | :quotient(a, b) | :curve(_, a, b, _, _) => max(a, b)
    :branch(test, arms) => max(max(test, arms.below), max(arms.at, arms.above))
    :bend(_, a, b, c) | :between(a, b, c) => max(a, max(b, c))
  }
}

// The first variables are the formula's signals, and any others are ties.
pub type Terms {
  pub readonly all: List<Term>,
  ids: Map<Term, TermId>,
  pub readonly signal_count: Size,
  pub readonly variables: List<Signal>,
  pub readonly has_calls: Bool = false,
}
  claim is_interned(@all, @ids)

pub fn Terms.new(take signals: List<Signal>) -> Terms {
  claim result.variables == signals, result.signal_count == signals.size
  claim every w: World {
    every v: World { result.has_true_curves(w, v) }
  }

  first: Term = :constant(fraction.zero)
  var ids = Map<Term, TermId>()
  ids[first] = zero
  Terms { all: [first], ids, signal_count: signals.size, variables: signals }
}

fn Terms.intern(edit self, take term: Term) -> TermId {
  require term.last_operand() < @all.size
  claim @includes(old self), term is :curve(_, _, _, _, _) or @extends(old self)
  claim result < @all.size, @all[result] == term, @all == old @all or @all == old @all + [term]
  claim every w: World {
    if @fits(w) { w.of(result) == term.worth(w) }
  }

  Work.spend(80)
  if @ids.get(term) is some(id) { return id }
  @ids[term] = @all.size
  @all.push(term)
  @all.size - 1
}

// Lists these terms and all that they're made of, with operands first.
pub fn Terms.parts_of(self, roots: [TermId]) -> List<TermId> {
  claim every root in roots { result.has(root) }
  claim every id in result {
    id < @all.size and every operand: TermId {
      if @all[id].has_operand(operand) { result.has(operand) }
    }
  }

  var seen = Set.of(roots), waiting = seen.keys()
  while waiting.pop() is some(id) {
    invariant every root in roots { seen.has(root) }
    invariant every each in seen { waiting.has(each) or @is_explored(each, seen) }

    add_unseen(@all[id].operands(), edit seen, edit waiting)
  }

  Work.spend(150 + 100 * seen.size)
  seen.keys().sorted()
}

fn add_unseen(ids: [TermId], edit seen: Set<TermId>, edit waiting: List<TermId>) {
  claim every id: TermId { seen.has(id) == ((old seen).has(id) or ids.has(id)) }
  claim every id: TermId {
    waiting.has(id) == ((old waiting).has(id) or (ids.has(id) and not (old seen).has(id)))
  }

  for id in ids {
    if seen.add(id) { waiting.push(id) }
  }
}

pub fn Terms.variables_in(self, roots: [TermId]) -> List<Size> {
  @parts_of(roots).filter_map(id => if @all[id] is :variable(index) { index } else { none })
}

pub fn Terms.has_a_tie_in(self, roots: [TermId]) -> Bool {
  @variables_in(roots).any(index => index >= @signal_count)
}

pub fn Terms.constant(edit self, value: Fraction) -> TermId {
  claim @extends(old self)
  claim every w: World {
    if @fits(w) { w.of(result) == value.number() }
  }

  @intern(:constant(value))
}

pub fn Terms.variable(edit self, index: Size) -> TermId {
  claim @extends(old self)
  claim every w: World {
    if @fits(w) { w.of(result) == w.at(index) }
  }

  @intern(:variable(index))
}

// A constant that's too long to add or multiply is treated like any other term.
fn Terms.value_of(self, id: TermId) -> Fraction? {
  claim every w: World {
    if @fits(w) and result is some(value) { w.of(id) == value.number() }
  }

  :constant(value) = @all[id] else return none
  if value.length().repeated(2).is_affordable() { value } else { none }
}

// Splits 3 * x into 3 and x. A constant factor is always written first.
fn Terms.split_factor(self, id: TermId) -> (Fraction, TermId) {
  claim every w: World {
    if @fits(w) and w.of(id) is some(x) {
      w.of(result.1) is some(rest) and x == result.0.number().times(rest)
    }
  }

  if @all[id] is :product(first, rest) and @value_of(first) is some(factor) {
    return (factor, rest)
  }

  (fraction.one, id)
}

// Splits x + 3 into x and 3. A constant that's added is always written last.
pub fn Terms.split_offset(self, id: TermId) -> (TermId, Fraction) {
  claim every w: World {
    if @fits(w) and w.of(id) is some(x) {
      w.of(result.0) is some(rest) and x == rest.plus(result.1.number())
    }
  }

  if @value_of(id) is some(value) { return (zero, value) }
  if @all[id] is :sum(rest, last) and @value_of(last) is some(offset) { return (rest, offset) }
  (id, fraction.zero)
}

pub fn Terms.scaled(edit self, factor: Fraction, id: TermId) -> TermId {
  claim @extends(old self)
  claim every w: World {
    if @fits(w) and w.of(id) is some(x) { w.of(result) == factor.number().times(x) }
  }

  if @value_of(id) is some(value) { return @constant(factor.times(value)) }
  (own_factor, rest) = @split_factor(id)
  total = factor.times(own_factor)
  prove every x: Number {
    total.number().times(x) == factor.number().times(own_factor.number().times(x))
  } by {
    number.products_regroup(factor.number(), own_factor.number(), x)
  }

  if total.is_zero() { return zero }
  if total == fraction.one { rest } else { @intern(:product(@constant(total), rest)) }
}

pub fn Terms.negated(edit self, id: TermId) -> TermId {
  claim @extends(old self)
  claim every w: World {
    if @fits(w) and w.of(id) is some(x) { w.of(result) == x.negated() }
  } by {
    number.negation(w.number(id))
  }

  @scaled(fraction.one.negated(), id)
}

pub fn Terms.shifted(edit self, id: TermId, offset: Fraction) -> TermId {
  claim @extends(old self)
  claim every w: World {
    if @fits(w) and w.of(id) is some(x) { w.of(result) == x.plus(offset.number()) }
  }

  (rest, own_offset) = @split_offset(id)
  total = @constant(own_offset.plus(offset))
  prove every w: World {
    if @fits(w) and w.of(id) is some(x) {
      w.defines(rest)
        and w.defines(total)
        and x.plus(offset.number()) == w.number(rest).plus(w.number(total))
    }
  } by {
    number.sums_regroup(w.number(rest), own_offset.number(), offset.number())
  }

  if rest == zero { total } else if total == zero { rest } else { @intern(:sum(rest, total)) }
}

pub fn Terms.sum(edit self, a: TermId, b: TermId) -> TermId {
  claim @extends(old self)
  claim every w: World {
    if @fits(w) and w.of(a) is some(x) and w.of(b) is some(y) { w.of(result) == x.plus(y) }
  }

  if @value_of(a) is some(offset) { return @shifted(b, offset) }
  if @value_of(b) is some(offset) { return @shifted(a, offset) }
  ((a_factor, a_rest), (b_factor, b_rest)) = (@split_factor(a), @split_factor(b))
  if a_rest == b_rest {
    factor = a_factor.plus(b_factor)
    prove every x: Number {
      factor.number().times(x) == a_factor.number().times(x).plus(b_factor.number().times(x))
    } by {
      number.distributes(x, a_factor.number(), b_factor.number())
    }

    return @scaled(factor, a_rest)
  }

  @intern(:sum(min(a, b), max(a, b)))
}

pub fn Terms.total(edit self, parts: [TermId]) -> TermId {
  claim @extends(old self)
  claim every w: World {
    if @fits(w) and every id in parts { w.defines(id) } { w.of(result) == total_of(parts, w) }
  }

  var total = zero
  for id in parts { total = @sum(total, id) }

  total
}

pub fn Terms.difference(edit self, a: TermId, b: TermId) -> TermId {
  claim @extends(old self)
  claim every w: World {
    if @fits(w) and w.of(a) is some(x) and w.of(b) is some(y) { w.of(result) == x.minus(y) }
  }

  @sum(a, @negated(b))
}

pub fn Terms.product(edit self, a: TermId, b: TermId) -> TermId {
  claim @extends(old self)
  claim every w: World {
    if @fits(w) and w.of(a) is some(x) and w.of(b) is some(y) { w.of(result) == x.times(y) }
  }

  if @value_of(a) is some(factor) { return @scaled(factor, b) }
  if @value_of(b) is some(factor) { return @scaled(factor, a) }
  ((a_factor, a_rest), (b_factor, b_rest)) = (@split_factor(a), @split_factor(b))
  rest = if a_rest == b_rest {
    @power(a_rest, 2)
  } else {
    @intern(:product(min(a_rest, b_rest), max(a_rest, b_rest)))
  }

  factor = a_factor.times(b_factor)
  prove every w: World {
    if @fits(w) and w.of(a) is some(x) and w.of(b) is some(y) {
      w.of(rest) is some(z) and factor.number().times(z) == x.times(y)
    }
  } by {
    number.products_pair_up(
      a_factor.number(),
      b_factor.number(),
      w.number(a_rest),
      w.number(b_rest),
    )
  }

  @scaled(factor, rest)
}

pub fn Terms.quotient(edit self, a: TermId, b: TermId) -> TermId {
  claim @extends(old self)
  claim every w: World {
    if @fits(w) and w.of(a) is some(x) and w.of(b) is some(y) and w.quotient(x, y) is some(z) {
      w.of(result) == z
    }
  }

  if @value_of(b) is some(divisor)
      and not divisor.is_zero()
      and divisor.length().divided(divisor.length()).is_affordable() {
    return @scaled(divisor.inverse(), a)
  }

  if a == zero { return zero }
  (factor, rest) = @split_factor(a)
  quotient = @intern(:quotient(rest, b))
  prove every w: World {
    if @fits(w) and w.of(a) is some(x) and w.of(b) is some(y) and w.quotient(x, y) is some(z) {
      w.defines(quotient) and z == factor.number().times(w.number(quotient))
    }
  } by {
    number.products_regroup(factor.number(), w.number(rest), w.number(b).inverse())
  }

  @scaled(factor, quotient)
}

pub fn Terms.power(edit self, base: TermId, exponent: Size) -> TermId {
  claim @extends(old self)
  claim every w: World {
    if @fits(w) and w.of(base) is some(x) { w.of(result) == x.power(exponent) }
  }

  if @value_of(base) is some(value) and value.length_of_power(exponent).is_affordable() {
    return @constant(value.power(exponent))
  }

  match exponent {
    0 => @constant(fraction.one)
    1 => base
    else => @intern(:power(base, exponent))
  }
}

pub fn Terms.call(edit self, function: Function, argument: TermId) -> TermId {
  claim @extends(old self)

  if @value_of(argument) is some(x) and function.exact(x) is some(value) { return @constant(value) }
  @has_calls = true
  @intern(:call(function, argument))
}

pub fn Terms.branch(edit self, test: TermId, arms: Arms) -> TermId {
  claim @extends(old self)
  claim every w: World {
    if @fits(w) and branch_worth(test, arms, w) is some(x) { w.of(result) == x }
  }

  if @all[test] is :constant(value) {
    return if value.sign() < 0 {
      arms.below
    } else if value.is_zero() {
      arms.at
    } else {
      arms.above
    }
  }

  below = @arm_given(test, :below, arms.below)
  at = @arm_given(test, :at, arms.at)
  above = @arm_given(test, :above, arms.above)
  if below == at and at == above { at } else { @intern(:branch(test, Arms { below, at, above })) }
}

// An arm that branches on the same test is already decided.
fn Terms.arm_given(self, test: TermId, side: Side, arm: TermId) -> TermId {
  claim every w: World {
    if @fits(w) and w.of(test) is some(x) and side_of(x) == side { w.of(result) == w.of(arm) }
  }

  if @all[arm] is :branch(inner_test, inner) and inner_test == test { inner.on(side) } else { arm }
}

// Adds a variable that's -1, 0 or 1. It stands for a side that can't be told from a test's value.
pub fn Terms.new_tie(edit self, may_be_below: Bool = true, may_be_above: Bool = true) -> TermId {
  low = if may_be_below { fraction.one.negated() } else { fraction.zero }
  high = if may_be_above { fraction.one } else { fraction.zero }
  @variables.push(Signal { name: "tie", low, high, is_whole: true, direction: none })
  @variable(@variables.size - 1)
}

// A branch in which `tie` picks the arm wherever the test is zero.
pub fn Terms.tied_branch(edit self, test: TermId, tie: TermId, arms: Arms) -> TermId {
  claim @extends(old self)

  @branch(test, Arms { ..arms, at: @branch(tie, arms) })
}

pub fn Terms.bend(edit self, pick: Pick, test: TermId, below: TermId, above: TermId) -> TermId {
  claim @extends(old self)
  claim every w: World {
    if @fits(w) and bend_worth(pick, test, below, above, w) is some(x) { w.of(result) == x }
  }

  if @value_of(test) is some(value) {
    return if value.sign() < 0 { below } else { above }
  }

  if below == above { below } else { @intern(:bend(pick, test, below, above)) }
}

pub fn Terms.curve(
  edit self,
  name: Text,
  argument: TermId,
  body: TermId,
  least_slope: Fraction,
  greatest_slope: Fraction,
) -> TermId {
  claim @includes(old self)
  claim @all == old @all
    or @all == old @all + [:curve(name, argument, body, least_slope, greatest_slope)]
  claim every w: World {
    if @fits(w) and w.defines(argument) { w.of(result) == w.of(body) }
  }

  if @value_of(body) is none {
    @intern(:curve(name, argument, body, least_slope, greatest_slope))
  } else {
    body
  }
}

pub fn Terms.between(edit self, exact: TermId, a: TermId, b: TermId) -> TermId {
  claim @extends(old self)
  claim every w: World {
    if @fits(w) and between_worth(exact, a, b, w) is some(x) { w.of(result) == x }
  }

  if @value_of(exact) is not none {
    exact
  } else if a == b {
    a
  } else {
    @intern(:between(exact, a, b))
  }
}

pub fn Terms.layer(edit self, body: TermId) -> TermId {
  claim @extends(old self)
  claim every w: World {
    if @fits(w) { w.of(result) == w.of(body) }
  }

  // A call is one unknown already, and in a layer it couldn't be compared with another.
  if @has_calls and @all[@split_factor(@split_offset(body).0).1] is :call(_, _) { return body }
  if @all[body] is :constant(_) | :variable(_) | :layer(_) { body } else { @intern(:layer(body)) }
}
