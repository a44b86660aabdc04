// A threshold may be written in several places, which share one test. This chooses which of those
// copies a report names.
import ./formula { Formula, NodeId, Threshold }
import ./lowering { Lowered }
import ./terms { TermId }
import ./work { Work }

// A branch, and the threshold that it's on.
pub data Written { node: NodeId, threshold: Threshold }

// The copies of each test that the score uses, in the order of the file.
pub fn used_copies(formula: Formula, lowered: Lowered) -> Map<TermId, List<Written>> {
  var is_used = List.filled(formula.nodes.size, false), copies = Map<TermId, List<Written>>()
  is_used[formula.score] = true
  Work.spend(60 * formula.nodes.size)
  for id, node in reverse formula.nodes {
    if not is_used[id] or lowered.terms.all[lowered.values[id]] is :constant(_) { continue }
    if node.expression is :branch(threshold, yes, no) {
      test = lowered.tests[threshold]
      if lowered.values[yes] == lowered.values[no] or lowered.terms.all[test] is :constant(_) {
        (own, if_yes) = (lowered.values[id], lowered.values[yes])
        is_used[if own == if_yes or lowered.terms.all[own] == :layer(if_yes) { yes } else { no }] =
          true
        continue
      }

      copies.get_or_insert(test, []).push(Written { node: id, threshold })
    }

    for operand in node.expression.operands() { is_used[operand] = true }
  }

  for _, edit written in copies { written.sort_by(each => each.threshold.span.start) }

  copies
}

// Returns the first copy that a doubt depends on. It takes the jump out of each in turn, from the
// last, and puts it back if that settles the doubt. So two copies may be causes together, as when
// one is inside the other.
pub fn first_cause(
  formula: Formula,
  copies: [Written],
  is_in_doubt: fn(Formula) -> Bool,
) -> Threshold {
  var trimmed: Formula = copy formula, cause: Threshold? = none
  for i, written in reverse copies {
    if (i == 0 and cause is none) or work.is_spent() { break }
    fewer = without_jump(trimmed, written.node)
    if work.within(Work.left() / (i + 1), () => is_in_doubt(fewer)) {
      trimmed = fewer
    } else {
      cause = written.threshold
    }
  }

  cause else copies[0].threshold
}

// Has a branch always take the arm that it takes exactly on its threshold.
fn without_jump(take formula: Formula, id: NodeId) -> Formula {
  :branch(threshold, yes, no) = formula.nodes[id].expression else panic("a copy is a branch")
  arm = if threshold.relation.if_equal { yes } else { no }
  var held = formula
  held.nodes[id].expression = :branch(threshold, arm, arm)
  held
}
