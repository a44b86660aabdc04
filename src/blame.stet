// Finds the part of a formula that's behind a wrong ranking.
import ./amounts { Pair }
import ./estimates { Reading }
import ./formula { Expression, Formula, NodeId, Span, Value }
import ./fraction { Fraction }
import ./work { Work }

// What the expression or the threshold's branch is worth on the two pages. A threshold that's found
// here is only a suspect, until cliffs.stet has measured its jump. So is an expression beyond a
// fork, which a page may never reach.
pub data Culprit {
  node: NodeId,
  span: Span,
  is_threshold: Bool,
  values: Pair,
  is_on_both_pages: Bool = false,  // It's an expression that they reach by the same arms.
  forks: List<NodeId> = [],        // The branches on the way down at which the pages part.
}

// The values of each node on two pages.
data Values { before: read Reading, after: read Reading }

// One end of a range is close enough to choose by, and is never printed.
fn roughly(value: Value) -> Fraction? {
  range = try value.range()
  range.low else range.high
}

fn Values.ends(self, id: NodeId) -> (Fraction, Fraction)? {
  (try roughly(@before.values[id]), try roughly(@after.values[id]))
}

fn Values.change(self, id: NodeId) -> Fraction? {
  (from, to) = try @ends(id)
  to.minus(from)
}

fn Values.is_same(self, id: NodeId) -> Bool { @before.values[id] == @after.values[id] }

fn Values.can_compare(self, ids: [NodeId]) -> Bool {
  var longest = fraction.one.length()
  for value in ids.flat_map(id => [@before.values[id], @after.values[id]]) {
    if roughly(value) is some(x) { longest = longest.max(x.length()) }
  }

  longest.repeated(2).is_affordable(count: 2)
}

fn Values.culprit(self, id: NodeId, span: Span, is_threshold: Bool) -> Culprit? {
  values = try amounts.pair(@before.values[id], @after.values[id])
  Culprit { node: id, span, is_threshold, values }
}

// The operand that moved a node. It's contested if something else pulled the other way.
data Cause { operand: NodeId, is_contested: Bool = false, is_on_one_page: Bool = false }

// Follows the change in the score down to the signal, or to a threshold that the pages are on
// either side of. A formula may turn a signal around on purpose, as in 1 / age, so if the signal
// pulls both ways at some point on that path, only a turn from there down is blamed. Returns none
// if the numbers on the way are too long, or their ranges too wide.
pub fn find_culprit(formula: Formula, before: Reading, after: Reading) -> Culprit? {
  values = Values { before, after }
  if values.ends(formula.score) is none { return none }
  var id = formula.score, last = id, contested: NodeId? = none, first_turn: NodeId? = none
  var forks = List<NodeId>()
  while formula.nodes[id].expression is not :signal(_) {
    expression = formula.nodes[id].expression
    if not values.can_compare(expression.operands() + [id]) { return none }
    cause = cause_of(formula, values, id, expression) else {
      :branch(threshold, _, _) = expression else return none
      suspect = try values.culprit(id, threshold.span, is_threshold: true)
      return Culprit { ..suspect, forks }
    }

    if cause.is_on_one_page { forks.push(id) }
    if cause.is_contested { (contested, first_turn) = (id, none) }
    if first_turn is none and values.change(id)?.sign() != values.change(cause.operand)?.sign() {
      first_turn = id
    }

    (last, id) = (id, cause.operand)
  }

  var blamed = first_turn else contested else last

  // The nodes that stand for one `abs` or `clamp` share a span, and the last has its value.
  while formula.nodes.get(blamed + 1)?.span == formula.nodes[blamed].span
      and values.ends(blamed + 1) is not none {
    blamed += 1
  }

  culprit = try values.culprit(blamed, formula.nodes[blamed].span, is_threshold: false)
  Culprit { ..culprit, is_on_both_pages: forks.is_empty(), forks }
}

// The nodes that have to be worked out for a page's score.
pub fn reached(formula: Formula, reading: Reading) -> Set<NodeId> {
  var found = Set<NodeId>(), waiting: List<NodeId> = [formula.score]
  while waiting.pop() is some(id) {
    if not found.add(id) { continue }
    Work.spend(100)
    expression = formula.nodes[id].expression
    if expression is :branch(threshold, yes, no) {
      waiting.extend([threshold.left, threshold.right])
      if reading.holds(threshold) is some(holds) {
        waiting.push(if holds { yes } else { no })
      }
    } else {
      waiting.append(expression.operands())
    }
  }

  found
}

// An `if` has a branch for each of its comparisons. They share a span, and the last has its value.
pub fn whole_if(formula: Formula, branch: NodeId) -> NodeId {
  var id = branch
  while formula.nodes.get(id + 1)?.span == formula.nodes[id].span { id += 1 }
  id
}

// Blames one of an `if`'s comparisons.
pub fn at_threshold(formula: Formula, branch: NodeId, before: Reading, after: Reading) -> Culprit? {
  :branch(threshold, _, _) = formula.nodes[branch].expression else panic("it's a branch")
  Values { before, after }.culprit(whole_if(formula, branch), threshold.span, is_threshold: true)
}

// The smallest expression that holds all of the change between two pages on either side of a
// threshold.
pub fn find_holder(formula: Formula, before: Reading, after: Reading) -> Culprit? {
  values = Values { before, after }
  var id = formula.score, holder = id, last_if = id
  loop {
    var operands = formula.nodes[id].expression.operands()
    if formula.nodes[id].expression is :branch(_, _, _) {
      arm = try arm_taken(formula, id, before)
      if arm_taken(formula, id, after) != arm { break }
      operands = [arm]
      last_if = id
    } else if operands is [value, negated]
        and formula.nodes[negated].span == formula.nodes[id].span {
      operands = [value]  // It stands for `abs`.
    }

    [moved] = operands.filter(operand => not values.is_same(operand)) else break
    id = moved

    // Of the nodes that share a span, only the outermost has that expression's value.
    if formula.nodes[id].span != formula.nodes[holder].span { holder = id }
  }

  // Pages that pass a condition in different ways may lead to the signal, which says nothing.
  if formula.nodes[id].expression is :signal(_) { holder = last_if }
  values.culprit(holder, formula.nodes[holder].span, is_threshold: false)
}

// Where a page goes once it has made all of an `if`'s comparisons, or a table's.
fn arm_taken(formula: Formula, branch: NodeId, reading: Reading) -> NodeId? {
  var id = branch
  while formula.nodes[id].span == formula.nodes[branch].span {
    :branch(threshold, yes, no) = formula.nodes[id].expression else break
    id = if try reading.holds(threshold) { yes } else { no }
  }

  id
}

fn cause_of(formula: Formula, values: Values, id: NodeId, expression: Expression) -> Cause? {
  (from, to) = try values.ends(id)
  total = to.minus(from)
  match expression {
    :number(_) | :signal(_) => none
    :negate(operand) | :power(operand, _) | :call(_, operand) => Cause { operand }
    :lookup(curve, operand) => {
      points = formula.curves[curve].points
      rises = any i in 1..points.size { points[i - 1].y.is_below(points[i].y) }
      falls = any i in 1..points.size { points[i].y.is_below(points[i - 1].y) }
      Cause { operand, is_contested: rises and falls }
    }
    :binary(operator, left, right) => {
      halfway = try operator.apply((try values.ends(left)).1, (try values.ends(right)).0)
      (by_left, by_right) = (halfway.minus(from).sign(), to.minus(halfway).sign())

      // Rough values may leave a little of the change to an operand that has none.
      if values.is_same(left) { return Cause { operand: right } }
      if values.is_same(right) { return Cause { operand: left } }
      Cause {
        operand: if by_left == total.sign() { left } else { right },
        is_contested: by_left * by_right < 0,
      }
    }
    :branch(threshold, yes, no) => {
      // An arm is to blame if it would have moved at least as far, had both pages taken it.
      taken = [values.before, values.after].map(each => if each.holds(threshold) == true {
        yes
      } else {
        no
      })

      arm = try taken.first_where(
        each => values.change(each) is some(change) and change.minus(total).sign() != -total.sign()
      )
      Cause { operand: arm, is_on_one_page: taken[0] != taken[1] }
    }
  }
}
