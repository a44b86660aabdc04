// Two pages may be on either side of a threshold that does no harm, so blame.stet can only suspect
// one. This checks the suspect's jump, and if that isn't wrong, looks for what else to blame.
import ./amounts { Amount }
import ./blame { Culprit }
import ./bounds { Bounds }
import ./counterexample { Counterexample }
import ./estimates { Estimator, Reading }
import ./formula { Formula, NodeId, Page, Signal, Span, Threshold }
import ./fraction { Fraction, one }
import ./interval { Interval }
import ./lowering { Lowered }
import ./precision { digits_after, usual_digits }
import ./region { Range, Region }
import ./slopes { slopes_of }
import ./terms { TermId, Terms, zero }
import ./work { Work }

part crossings

// How many times the gap between two pages is halved, in the search for better ones.
const most_moves = 100

// Returns a counterexample whose blame is true. It only has other pages if that's what it takes to
// tell which part is at fault.
pub fn trace(formula: Formula, found: Counterexample) -> Counterexample {
  claim if found.is_about(formula, found.signal) { result.is_about(formula, found.signal) }

  if not found.culprit.is_threshold { return found }
  work.within(work.most(), () => on_better_pages(formula, found)) else widened(formula, found)
}

// The same, for pages that have to stay as they are.
pub fn trace_in_place(formula: Formula, found: Counterexample) -> Counterexample {
  claim if found.is_about(formula, found.signal) { result.is_about(formula, found.signal) }

  if not found.culprit.is_threshold { return found }
  cliff = work.within(work.most(), () => find_cliff(formula, found))
  found.blaming(cliff else return widened(formula, found))
}

// If two pages are in the wrong order, so is one of them with any page between.
fn on_better_pages(formula: Formula, found: Counterexample) -> Counterexample? {
  claim if found.is_about(formula, found.signal) and result is some(better) {
    better.is_about(formula, found.signal)
  }

  var current = found, cleared = Set<Span>()
  for _ in 0..most_moves {
    if current.culprit.is_on_both_pages { return current }
    if current.culprit.is_threshold
        and cleared.add(current.culprit.span)
        and find_cliff(formula, current) is some(cliff) {
      return current.blaming(cliff)
    }

    if work.is_spent() { break }
    current = try closer(formula, current)
  }

  none
}

fn closer(formula: Formula, found: Counterexample) -> Counterexample? {
  claim if result is some(half) { half.is_about(formula, found.signal) }

  (signal, gap) = (found.signal, gap_of(found))
  var middle = copy found.lower.page
  middle[signal] = gap.middle(formula.signals[signal].is_whole)
  first = counterexample.between(formula, signal, found.lower.page, middle[signal])
  if first?.culprit.is_on_both_pages == true { return first }
  second = counterexample.between(formula, signal, middle, gap.high)
  half = try if second?.culprit.is_on_both_pages == true { second } else { first else second }
  if gap_of(half) == gap { none } else { half }
}

fn gap_of(found: Counterexample) -> Range {
  Range { low: found.lower.page[found.signal], high: found.higher.page[found.signal] }
}

// Blames an expression that holds the part at fault, whichever that is.
fn widened(formula: Formula, found: Counterexample) -> Counterexample {
  claim if found.is_about(formula, found.signal) { result.is_about(formula, found.signal) }

  var culprit = counterexample.whole_score(formula, found.scores())
  if work.is_spent() { return found.blaming(culprit) }
  estimator = Estimator(formula, [found.lower.page, found.higher.page])
  for digits in digits_to_try {
    if work.is_spent() { break }
    (before, after) = (estimator.read(0, digits), estimator.read(1, digits))
    culprit = blame.find_holder(formula, before, after) else continue
    if culprit.values.is_nearest { break }
  }

  found.blaming(culprit)
}

// A table's nodes all have its call's span. Its outputs come in order, and its root comes last.
fn rows_of(formula: Formula, call: Span) -> List<Switch> {
  var outputs = List<NodeId>(), edges = List<Threshold>(), root: NodeId = 0
  for id, node in formula.nodes {
    if node.span != call { continue }
    if node.expression is :branch(threshold, _, _) {
      edges.push(threshold)
    } else {
      outputs.push(id)
    }

    root = id
  }

  edges.sort_by(each => each.span.start)
  List.filled_by(edges.size, i => Switch {
    node: root,
    threshold: edges[i],
    yes: outputs[i + 1],
    no: outputs[i],
  })
}

// The suspect, or the first row of its table, that moves the score the wrong way.
fn find_cliff(formula: Formula, found: Counterexample) -> Culprit? {
  if work.is_spent() { return none }
  (suspect, gap) = (found.culprit, gap_of(found))
  :branch(threshold, yes, no) =
    formula.nodes[suspect.node].expression else panic("a suspect is a branch")
  var line = Line(formula, found.signal, found.lower.page)
  (before, after) = (line.read(gap.low), line.read(gap.high))
  if not formula.table_names.has(threshold.span) {
    switch = Switch { node: suspect.node, threshold, yes, no }
    held = try before.holds(threshold)
    (from, to) = switch.arms(held)

    // A guard such as `n > 0` may have no jump to measure. If n is whole, its step is the jump.
    is_guarded_step = formula.signals[found.signal].is_whole
      and gap.width() == one
      and (is_guarding(before, threshold, to) or is_guarding(after, threshold, from))
    return if is_guarded_step or line.is_cliff(switch, held, gap) { suspect } else { none }
  }

  for row in rows_of(formula, formula.nodes[suspect.node].span) {
    held = try before.holds(row.threshold)
    if after.holds(row.threshold) == held or not line.is_cliff(row, held, gap) { continue }
    (from, to) = row.arms(held)
    values = try amounts.pair(before.values[from], before.values[to])
    return Culprit { node: row.node, span: row.threshold.span, is_threshold: true, values }
  }

  none
}

// Whether a page is exactly on a threshold, and this arm would have no value there.
fn is_guarding(reading: Reading, threshold: Threshold, arm: NodeId) -> Bool {
  reading.values[threshold.left] == reading.values[threshold.right]
    and reading.values[arm] is :undefined
}
