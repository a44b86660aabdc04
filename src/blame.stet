// Finds the part of a formula that's behind a wrong ranking.
import ./amounts { Pair }
import ./estimates { Reading }
import ./formula { Expression, Formula, NodeId, Span, Value }
import ./fraction { Fraction }
import ./work { Work }

// A place in the formula, and what its node is worth on the two pages.
pub data Mark { node: NodeId, span: Span, values: Pair }

// Where the change in the score seems to come from. cliffs.stet checks it before it's shown. A
// *fork* is a branch on the way down from the score, at which the two pages part.
pub type Suspect =
  | expression(Mark)                        // There's no fork, so both pages reach it.
  | beyond_fork(Mark, forks: List<NodeId>)  // An expression that one page may never reach.
  | comparison(Mark, forks: List<NodeId>)   // One of an `if`'s, whose jump may do no harm.
  | row(Mark)                               // One of a table's, though another may do the harm.

pub fn Suspect.mark(self) -> Mark {
  match self {
    :expression(mark) | :beyond_fork(mark, _) | :comparison(mark, _) | :row(mark) => mark
  }
}

// What a report blames: an expression that both pages reach, or a threshold or a row whose jump is
// the wrong way.
pub data Culprit { kind: Kind, mark: Mark }
pub type Kind = expression | threshold

// The values of each node on two pages.
data Values { before: read Reading, after: read Reading }

// One end of a range is close enough to choose by, and is never printed.
fn roughly(value: Value) -> Fraction? {
  range = try value.range()
  range.low else range.high
}

fn Values.ends(self, id: NodeId) -> (Fraction, Fraction)? {
  (try roughly(@before.values[id]), try roughly(@after.values[id]))
}

fn Values.change(self, id: NodeId) -> Fraction? {
  (from, to) = try @ends(id)
  to.minus(from)
}

fn Values.is_same(self, id: NodeId) -> Bool { @before.values[id] == @after.values[id] }

fn Values.can_compare(self, ids: [NodeId]) -> Bool {
  var longest = fraction.one.length()
  for value in ids.flat_map(id => [@before.values[id], @after.values[id]]) {
    if roughly(value) is some(x) { longest = longest.max(x.length()) }
  }

  longest.repeated(2).is_affordable(count: 2)
}

fn Values.mark(self, id: NodeId, span: Span) -> Mark? {
  Mark { node: id, span, values: try amounts.pair(@before.values[id], @after.values[id]) }
}

// The operand that moved a node. It's contested if something else pulled the other way.
data Cause { operand: NodeId, is_contested: Bool = false, is_on_one_page: Bool = false }

// Follows the change in the score down to the signal, or to a threshold that the pages are on
// either side of. A formula may turn a signal around on purpose, as in 1 / age, so if the signal
// pulls both ways at some point on that path, only a turn from there down is blamed. Returns none
// if the numbers on the way are too long, or their ranges too wide.
pub fn find_suspect(formula: Formula, before: Reading, after: Reading) -> Suspect? {
  values = Values { before, after }
  if values.ends(formula.score) is none { return none }
  var id = formula.score, last = id, contested: NodeId? = none, first_turn: NodeId? = none
  var forks = List<NodeId>()
  while formula.nodes[id].expression is not :signal(_) {
    expression = formula.nodes[id].expression
    if not values.can_compare(expression.operands() + [id]) { return none }
    cause = cause_of(formula, values, id, expression) else {
      :branch(threshold, _, _) = expression else return none
      mark = try values.mark(id, threshold.span)
      return if formula.table_at(id) is none { :comparison(mark, forks) } else { :row(mark) }
    }

    if cause.is_on_one_page { forks.push(id) }
    if cause.is_contested { (contested, first_turn) = (id, none) }
    if first_turn is none and values.change(id)?.sign() != values.change(cause.operand)?.sign() {
      first_turn = id
    }

    (last, id) = (id, cause.operand)
  }

  var blamed = first_turn else contested else last

  // A part of an `abs`, a `clamp` or an `if` gives way to the whole.
  while formula.next_part(blamed) is some(next) and values.ends(next) is not none { blamed = next }

  mark = try values.mark(blamed, formula.nodes[blamed].span)
  if forks.is_empty() { :expression(mark) } else { :beyond_fork(mark, forks) }
}

// The nodes that have to be worked out for a page's score.
pub fn reached(formula: Formula, reading: Reading) -> Set<NodeId> {
  var found = Set<NodeId>(), waiting: List<NodeId> = [formula.score]
  while waiting.pop() is some(id) {
    if not found.add(id) { continue }
    Work.spend(100)
    expression = formula.nodes[id].expression
    if expression is :branch(threshold, _, _) {
      waiting.extend([threshold.left, threshold.right])
      if reading.arm_taken(expression) is some(arm) { waiting.push(arm) }
    } else {
      waiting.append(expression.operands())
    }
  }

  found
}

// Marks one of an `if`'s comparisons.
pub fn at_threshold(formula: Formula, branch: NodeId, before: Reading, after: Reading) -> Mark? {
  :branch(threshold, _, _) = formula.nodes[branch].expression else panic("it's a branch")
  Values { before, after }.mark(formula.whole(branch), threshold.span)
}

// The smallest expression that holds all of the change between two pages on either side of a
// threshold.
pub fn find_holder(formula: Formula, before: Reading, after: Reading) -> Mark? {
  values = Values { before, after }
  var id = formula.score, holder = id, last_if = id
  loop {
    var operands = formula.written_operands(id)
    if formula.nodes[id].expression is :branch(_, _, _) {
      arm = try final_arm(formula, id, before)
      if final_arm(formula, id, after) != arm { break }
      operands = [arm]
      last_if = id
    }

    [moved] = operands.filter(operand => not values.is_same(operand)) else break
    id = moved
    holder = formula.whole(id)
  }

  // Pages that pass a condition in different ways may lead to the signal, which says nothing.
  if formula.nodes[id].expression is :signal(_) { holder = last_if }
  values.mark(holder, formula.nodes[holder].span)
}

// Where a page goes once it has made all of an `if`'s comparisons, or a table's.
fn final_arm(formula: Formula, branch: NodeId, reading: Reading) -> NodeId? {
  var id = branch
  while formula.whole(id) == formula.whole(branch)
      and formula.nodes[id].expression is :branch(_, _, _) {
    id = try reading.arm_taken(formula.nodes[id].expression)
  }

  id
}

fn cause_of(formula: Formula, values: Values, id: NodeId, expression: Expression) -> Cause? {
  (from, to) = try values.ends(id)
  total = to.minus(from)
  match expression {
    :number(_) | :signal(_) => none
    :negate(operand) | :power(operand, _) | :call(_, operand) => Cause { operand }
    :lookup(curve, operand) => {
      points = formula.curves[curve].points
      rises = any i in 1..points.size { points[i - 1].y.is_below(points[i].y) }
      falls = any i in 1..points.size { points[i].y.is_below(points[i - 1].y) }
      Cause { operand, is_contested: rises and falls }
    }
    :binary(operator, left, right) => {
      halfway = try operator.apply((try values.ends(left)).1, (try values.ends(right)).0)
      (by_left, by_right) = (halfway.minus(from).sign(), to.minus(halfway).sign())

      // Rough values may leave a little of the change to an operand that has none.
      if values.is_same(left) { return Cause { operand: right } }
      if values.is_same(right) { return Cause { operand: left } }
      Cause {
        operand: if by_left == total.sign() { left } else { right },
        is_contested: by_left * by_right < 0,
      }
    }
    :branch(_, _, no) => {
      // An arm is to blame if it would have moved at least as far, had both pages taken it.
      taken = [values.before, values.after].map(each => each.arm_taken(expression) else no)
      arm = try taken.first_where(
        each => values.change(each) is some(change) and change.minus(total).sign() != -total.sign()
      )
      Cause { operand: arm, is_on_one_page: taken[0] != taken[1] }
    }
  }
}
