// Finds the part of a formula that's behind a wrong ranking.
import ./formula { Expression, Formula, NodeId, Page, Span, Value }
import ./fraction { Fraction }

// What the expression or the threshold's branch is worth on the two pages.
pub data Culprit { span: Span, is_threshold: Bool, from: Fraction, to: Fraction }

// The values of each node on two pages.
data Values { before: List<Value>, after: List<Value> }

fn Values.change(self, id: NodeId) -> Fraction? {
  (try @after[id].fraction()).minus(try @before[id].fraction())
}

fn Values.has_ends(self, id: NodeId) -> Bool {
  @before[id] is :exact(_) and @after[id] is :exact(_)
}

fn Values.can_compare(self, ids: [NodeId]) -> Bool {
  var longest = fraction.one.length()
  for value in ids.flat_map(id => [@before[id], @after[id]]) {
    if value is :exact(x) { longest = longest.max(x.length()) }
  }

  longest.repeated(2).is_affordable(count: 2)
}

fn Values.culprit(self, id: NodeId, span: Span, is_threshold: Bool) -> Culprit? {
  (from, to) = @ends(id)
  if not (from.length().pay_to_print() and to.length().pay_to_print()) { return none }
  Culprit { span, is_threshold, from, to }
}

// Only for a node that the score depends on, on both pages.
fn Values.ends(self, id: NodeId) -> (Fraction, Fraction) {
  (:exact(from), :exact(to)) = (@before[id], @after[id]) else panic("both pages have a score")
  (from, to)
}

// The operand that moved a node. It's contested if something else pulled the other way.
data Cause { operand: NodeId, is_contested: Bool = false }

// Follows the change in the score down to the signal, or to a threshold that the pages are on
// either side of. A formula may turn a signal around on purpose, as in 1 / age, so if the signal
// pulls both ways at some point on that path, only a turn from there down is blamed. Returns none
// if the numbers on the way are too long.
pub fn find_culprit(formula: Formula, lower: Page, higher: Page) -> Culprit? {
  values = Values { before: formula.values(lower), after: formula.values(higher) }
  if not values.has_ends(formula.score) { return none }
  var id = formula.score, last = id, contested: NodeId? = none, first_turn: NodeId? = none
  while formula.nodes[id].expression is not :signal(_) {
    expression = formula.nodes[id].expression
    if not values.can_compare(expression.operands() + [id]) { return none }
    cause = cause_of(formula, values, id, expression) else {
      :branch(threshold, _, _) = expression else panic("only a branch can change by itself")
      return values.culprit(id, threshold.span, is_threshold: true)
    }

    if cause.is_contested { (contested, first_turn) = (id, none) }
    if first_turn is none and values.change(id)?.sign() != values.change(cause.operand)?.sign() {
      first_turn = id
    }

    (last, id) = (id, cause.operand)
  }

  var blamed = first_turn else contested else last

  // The nodes that stand for one `abs` or `clamp` share a span, and the last has its value.
  while formula.nodes.get(blamed + 1)?.span == formula.nodes[blamed].span
      and values.has_ends(blamed + 1) {
    blamed += 1
  }

  values.culprit(blamed, formula.nodes[blamed].span, is_threshold: false)
}

fn cause_of(formula: Formula, values: Values, id: NodeId, expression: Expression) -> Cause? {
  (from, to) = values.ends(id)
  total = to.minus(from)
  match expression {
    :number(_) | :signal(_) => none
    :negate(operand) | :power(operand, _) | :call(_, operand) => Cause { operand }
    :lookup(curve, operand) => {
      points = formula.curves[curve].points
      rises = any i in 1..points.size { points[i - 1].y.is_below(points[i].y) }
      falls = any i in 1..points.size { points[i].y.is_below(points[i - 1].y) }
      Cause { operand, is_contested: rises and falls }
    }
    :binary(operator, left, right) => {
      halfway = operator.apply(values.ends(left).1, values.ends(right).0)
        else panic("the divisor is the first page's")
      (by_left, by_right) = (halfway.minus(from).sign(), to.minus(halfway).sign())
      Cause {
        operand: if by_left == total.sign() { left } else { right },
        is_contested: by_left * by_right < 0,
      }
    }
    :branch(threshold, yes, no) => {
      // An arm is to blame if it would have moved at least as far, had both pages taken it.
      taken = [values.before, values.after].map(each => if threshold.holds(each) == true {
        yes
      } else {
        no
      })

      arm = try taken.first_where(
        each => values.change(each) is some(change) and change.minus(total).sign() != -total.sign()
      )
      Cause { operand: arm }
    }
  }
}
