// The algebra that the analysis works in. A score is a term, and so are its slopes and its jumps.
// Equal terms share an id, and each term comes after its operands.
import ./formula { Signal }
import ./fraction { Fraction }

pub type TermId = Size

pub const zero: TermId = 0

// Where a test's value is, compared with zero.
pub type Side = below | at | above

pub data Arms { below: TermId, at: TermId, above: TermId }

pub fn Arms.on(self, side: Side) -> TermId {
  match side {
    :below => @below
    :at => @at
    :above => @above
  }
}

pub fn Arms.map(self, f: fn(TermId) -> TermId) -> Arms {
  Arms { below: f(@below), at: f(@at), above: f(@above) }
}

// Which arm a bend's test picks, if that's always the smaller or the larger.
pub type Pick = least | greatest | either

pub type Term =
  | constant(Fraction)
  | variable(Size)
  | sum(TermId, TermId)
  | product(TermId, TermId)
  | quotient(TermId, TermId)
  | power(base: TermId, exponent: Size)
  // This may jump where its test is zero. Only the arm that's taken has to be defined.
  | branch(test: TermId, Arms)
  // The arms of this meet where its test is zero, so either will do there.
  | bend(Pick, test: TermId, below: TermId, above: TermId)
  // This equals `body`, a function of `argument` that has no jumps and whose slope has these
  // limits.
  | curve(argument: TermId, body: TermId, least_slope: Fraction, greatest_slope: Fraction)
  // This equals `exact`, and wherever it's used, it's also known to lie between the other two.
  | between(exact: TermId, TermId, TermId)

pub fn Term.operands(self) -> List<TermId> {
  match self {
    :constant(_) | :variable(_) => []
    :power(base, _) => [base]
    :sum(a, b) | :product(a, b) | :quotient(a, b) | :curve(a, b, _, _) => [a, b]
    :branch(test, arms) => [test, arms.below, arms.at, arms.above]
    :bend(_, a, b, c) | :between(a, b, c) => [a, b, c]
  }
}

// The first variables are the formula's signals, and any others are ties.
pub type Terms {
  pub readonly all: List<Term>,
  ids: Map<Term, TermId>,
  pub readonly signal_count: Size,
  pub readonly variables: List<Signal>,
}

pub fn Terms.new(take signals: List<Signal>) -> Terms {
  var terms = Terms { all: [], ids: Map(), signal_count: signals.size, variables: signals }
  _ = terms.constant(fraction.zero)
  terms
}

fn Terms.intern(edit self, take term: Term) -> TermId {
  if @ids.get(term) is some(id) { return id }
  @ids[term] = @all.size
  @all.push(term)
  @all.size - 1
}

// Lists these terms and all that they're made of, with operands first.
pub fn Terms.parts_of(self, roots: [TermId]) -> List<TermId> {
  var seen = Set.of(roots), waiting = seen.keys()
  while waiting.pop() is some(id) {
    for operand in @all[id].operands() {
      if seen.add(operand) { waiting.push(operand) }
    }
  }

  seen.keys().sorted()
}

pub fn Terms.variables_in(self, roots: [TermId]) -> List<Size> {
  @parts_of(roots).filter_map(id => if @all[id] is :variable(index) { index } else { none })
}

pub fn Terms.constant(edit self, value: Fraction) -> TermId { @intern(:constant(value)) }

pub fn Terms.variable(edit self, index: Size) -> TermId { @intern(:variable(index)) }

fn Terms.value_of(self, id: TermId) -> Fraction? {
  if @all[id] is :constant(value) { value } else { none }
}

// Splits 3 * x into 3 and x. A constant factor is always written first.
fn Terms.split_factor(self, id: TermId) -> (Fraction, TermId) {
  if @all[id] is :product(first, rest) and @value_of(first) is some(factor) {
    return (factor, rest)
  }

  (fraction.one, id)
}

// Splits x + 3 into x and 3. A constant that's added is always written last.
pub fn Terms.split_offset(self, id: TermId) -> (TermId, Fraction) {
  if @value_of(id) is some(value) { return (zero, value) }
  if @all[id] is :sum(rest, last) and @value_of(last) is some(offset) { return (rest, offset) }
  (id, fraction.zero)
}

pub fn Terms.scaled(edit self, factor: Fraction, id: TermId) -> TermId {
  if @value_of(id) is some(value) { return @constant(factor.times(value)) }
  (own_factor, rest) = @split_factor(id)
  total = factor.times(own_factor)
  if total.is_zero() { return zero }
  if total == fraction.one { rest } else { @intern(:product(@constant(total), rest)) }
}

pub fn Terms.negated(edit self, id: TermId) -> TermId { @scaled(fraction.one.negated(), id) }

pub fn Terms.shifted(edit self, id: TermId, offset: Fraction) -> TermId {
  (rest, own_offset) = @split_offset(id)
  total = @constant(own_offset.plus(offset))
  if rest == zero { total } else if total == zero { rest } else { @intern(:sum(rest, total)) }
}

pub fn Terms.sum(edit self, a: TermId, b: TermId) -> TermId {
  if @value_of(a) is some(offset) { return @shifted(b, offset) }
  if @value_of(b) is some(offset) { return @shifted(a, offset) }
  ((a_factor, a_rest), (b_factor, b_rest)) = (@split_factor(a), @split_factor(b))
  if a_rest == b_rest { return @scaled(a_factor.plus(b_factor), a_rest) }
  @intern(:sum(min(a, b), max(a, b)))
}

pub fn Terms.total(edit self, parts: [TermId]) -> TermId {
  var total = zero
  for id in parts { total = @sum(total, id) }
  total
}

pub fn Terms.difference(edit self, a: TermId, b: TermId) -> TermId { @sum(a, @negated(b)) }

pub fn Terms.product(edit self, a: TermId, b: TermId) -> TermId {
  if @value_of(a) is some(factor) { return @scaled(factor, b) }
  if @value_of(b) is some(factor) { return @scaled(factor, a) }
  ((a_factor, a_rest), (b_factor, b_rest)) = (@split_factor(a), @split_factor(b))
  rest = if a_rest == b_rest {
    @power(a_rest, 2)
  } else {
    @intern(:product(min(a_rest, b_rest), max(a_rest, b_rest)))
  }

  @scaled(a_factor.times(b_factor), rest)
}

pub fn Terms.quotient(edit self, a: TermId, b: TermId) -> TermId {
  if @value_of(b) is some(divisor) and not divisor.is_zero() {
    return @scaled(divisor.inverse(), a)
  }

  if a == zero { return zero }
  (factor, rest) = @split_factor(a)
  @scaled(factor, @intern(:quotient(rest, b)))
}

pub fn Terms.power(edit self, base: TermId, exponent: Size) -> TermId {
  if @value_of(base) is some(value) { return @constant(value.power(exponent)) }
  match exponent {
    0 => @constant(fraction.one)
    1 => base
    else => @intern(:power(base, exponent))
  }
}

pub fn Terms.branch(edit self, test: TermId, arms: Arms) -> TermId {
  if @value_of(test) is some(value) {
    return if value.sign() < 0 {
      arms.below
    } else if value.is_zero() {
      arms.at
    } else {
      arms.above
    }
  }

  [below, at, above] = Side.all.map(side => {
    if @all[arms.on(side)] is :branch(inner_test, inner) and inner_test == test {
      inner.on(side)
    } else {
      arms.on(side)
    }
  }) else panic("there are three sides")

  if below == at and at == above { at } else { @intern(:branch(test, Arms { below, at, above })) }
}

// Adds a variable that's -1, 0 or 1. It stands for a side that can't be told from a test's value.
pub fn Terms.new_tie(edit self, may_be_below: Bool = true, may_be_above: Bool = true) -> TermId {
  low = if may_be_below { fraction.one.negated() } else { fraction.zero }
  high = if may_be_above { fraction.one } else { fraction.zero }
  @variables.push(Signal { name: "tie", low, high, is_whole: true, direction: none })
  @variable(@variables.size - 1)
}

// A branch in which `tie` picks the arm wherever the test is zero.
pub fn Terms.tied_branch(edit self, test: TermId, tie: TermId, arms: Arms) -> TermId {
  @branch(test, Arms { ..arms, at: @branch(tie, arms) })
}

pub fn Terms.bend(edit self, pick: Pick, test: TermId, below: TermId, above: TermId) -> TermId {
  if @value_of(test) is some(value) {
    return if value.sign() < 0 { below } else { above }
  }

  if below == above { below } else { @intern(:bend(pick, test, below, above)) }
}

pub fn Terms.curve(
  edit self,
  argument: TermId,
  body: TermId,
  least_slope: Fraction,
  greatest_slope: Fraction,
) -> TermId {
  if @value_of(body) is none {
    @intern(:curve(argument, body, least_slope, greatest_slope))
  } else {
    body
  }
}

pub fn Terms.between(edit self, exact: TermId, a: TermId, b: TermId) -> TermId {
  if @value_of(exact) is not none {
    exact
  } else if a == b {
    a
  } else {
    @intern(:between(exact, a, b))
  }
}

// `test` has the sign of left - right, or the opposite sign if it's reversed.
pub data Comparison { test: TermId, is_reversed: Bool }

// Different spellings of one threshold, such as `x < 5` and `10 <= 2 * x`, get the same test.
pub fn Terms.compare(edit self, left: TermId, right: TermId) -> Comparison {
  (parts, offset) = @flatten(@difference(left, right))
  (_, lead) = parts.last() else return Comparison { test: @constant(offset), is_reversed: false }
  var test = zero
  for (id, weight) in reverse parts { test = @sum(test, @scaled(weight.over(lead), id)) }
  Comparison { test: @shifted(test, offset.over(lead)), is_reversed: lead.sign() < 0 }
}

// Writes a term as a weighted sum of terms that aren't sums, latest first, plus a constant.
fn Terms.flatten(self, root: TermId) -> (List<(TermId, Fraction)>, Fraction) {
  var weights = Map.of_pairs([(root, fraction.one)])
  var parts = List<(TermId, Fraction)>()
  var offset = fraction.zero
  for id in reverse @parts_of([root]) {
    weight = copy weights.get(id) else continue
    (factor, rest) = @split_factor(id)
    if @value_of(id) is some(value) {
      offset = offset.plus(weight.times(value))
    } else if @all[id] is :sum(a, b) {
      for operand in [a, b] { add_weight(edit weights, operand, weight) }
    } else if rest != id {
      add_weight(edit weights, rest, weight.times(factor))
    } else if not weight.is_zero() {
      parts.push((id, weight))
    }
  }

  (parts, offset)
}

fn add_weight(edit weights: Map<TermId, Fraction>, id: TermId, weight: Fraction) {
  weights[id] = weight.plus(weights.get(id) else fraction.zero)
}
