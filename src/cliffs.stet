// Two pages may be on either side of a threshold that does no harm, so blame.stet can only suspect
// one, or an arm that just one of them takes. This checks the jump between them, and if that isn't
// wrong, looks for what else to blame.
import ./amounts { Amount }
import ./blame { Culprit, Mark }
import ./bounds { Bounds }
import ./counterexample { Counterexample }
import ./estimates { Estimator, Reading }
import ./formula { Formula, NodeId, Page, Signal, Span, Threshold }
import ./fraction { Fraction, one }
import ./interval { Interval }
import ./lowering { Lowered }
import ./precision { most_digits_for_a_page, usual_digits }
import ./region { Range, Region }
import ./slopes { slopes_of }
import ./terms { TermId, Terms, zero }
import ./work { Work }

part crossings, suspects

// How many times the gap between two pages is halved, in the search for better ones.
const most_moves = 100

// A counterexample whose blame has been checked.
pub data Traced { found: Counterexample, culprit: Culprit }

// It only has other pages if that's what it takes to tell which part is at fault.
pub fn trace(formula: Formula, found: Counterexample) -> Traced {
  claim if found.is_about(formula, found.signal) { result.found.is_about(formula, found.signal) }

  if plain_culprit(formula, found) is some(culprit) { return Traced { found, culprit } }
  work.within(work.most(), () => on_better_pages(formula, found))
    else Traced { found, culprit: widened(formula, found) }
}

// The same, for pages that have to stay as they are.
pub fn trace_in_place(formula: Formula, found: Counterexample) -> Traced {
  claim if found.is_about(formula, found.signal) { result.found.is_about(formula, found.signal) }

  culprit = plain_culprit(formula, found)
    else work.within(work.most(), () => find_cliff(formula, found))
    else widened(formula, found)
  Traced { found, culprit }
}

// The culprit, if it's an expression that both pages reach, so that no jump has to be measured.
fn plain_culprit(formula: Formula, found: Counterexample) -> Culprit? {
  mark = match found.suspect {
    none => whole_score(formula, found)
    some(:expression(mark)) => mark
    // They may get to a `let` by different arms.
    some(:beyond_fork(mark, _)) if both_reach(formula, found, mark.node) => mark
    some(:beyond_fork(_, _) | :comparison(_, _) | :row(_)) => return none
  }

  Culprit { kind: :expression, mark }
}

fn both_reach(formula: Formula, found: Counterexample, node: NodeId) -> Bool {
  [found.lower.page, found.higher.page].all(page => {
    reading = estimates.read_page(formula, page, most_digits_for_a_page)
    blame.reached(formula, reading).has(node)
  })
}

// If two pages are in the wrong order, so is one of them with any page between.
fn on_better_pages(formula: Formula, found: Counterexample) -> Traced? {
  claim if found.is_about(formula, found.signal) and result is some(better) {
    better.found.is_about(formula, found.signal)
  }

  if found.suspect is some(:beyond_fork(_, _)) and find_cliff(formula, found) is some(culprit) {
    return Traced { found, culprit }
  }

  var current = found, cleared = Set<Span>()
  for _ in 0..most_moves {
    culprit: Culprit? = match current.suspect {
      some(:expression(mark)) => Culprit { kind: :expression, mark }
      some(:comparison(mark, _) | :row(mark)) => if cleared.add(mark.span) {
        find_cliff(formula, current)
      } else {
        none
      }
      some(:beyond_fork(_, _)) | none => none
    }

    if culprit is some(checked) { return Traced { found: current, culprit: checked } }
    if work.is_spent() { break }
    current = try closer(formula, current)
  }

  none
}

// Halves the gap between the pages. A half whose suspect needs no check comes first.
fn closer(formula: Formula, found: Counterexample) -> Counterexample? {
  claim if result is some(half) { half.is_about(formula, found.signal) }

  (signal, gap) = (found.signal, gap_of(found))
  var middle = copy found.lower.page
  middle[signal] = gap.middle(formula.signals[signal].is_whole)
  first = counterexample.between(formula, signal, found.lower.page, middle[signal])
  if first?.suspect is some(:expression(_)) { return first }
  second = counterexample.between(formula, signal, middle, gap.high)
  half = try if second?.suspect is some(:expression(_)) { second } else { first else second }
  if gap_of(half) == gap { none } else { half }
}

fn gap_of(found: Counterexample) -> Range {
  Range { low: found.lower.page[found.signal], high: found.higher.page[found.signal] }
}

// Blames an expression that holds the part at fault, whichever that is.
fn widened(formula: Formula, found: Counterexample) -> Culprit {
  holder =
    with_enough_digits(formula, found, (before, after) => blame.find_holder(formula, before, after))
  Culprit { kind: :expression, mark: holder else whole_score(formula, found) }
}

// What's blamed if nothing smaller can be.
fn whole_score(formula: Formula, found: Counterexample) -> Mark {
  Mark { node: formula.score, span: formula.nodes[formula.score].span, values: found.scores() }
}

// Reads the two pages with more digits, until a mark's values have their nearest ends.
fn with_enough_digits(
  formula: Formula,
  found: Counterexample,
  find: fn(Reading, Reading) -> Mark?,
) -> Mark? {
  if work.is_spent() { return none }
  estimator = Estimator(formula, [found.lower.page, found.higher.page])
  var best: Mark? = none
  for digits in digits_to_try {
    if work.is_spent() or best?.values.is_nearest == true { break }
    best = find(estimator.read(0, digits), estimator.read(1, digits)) else best
  }

  best
}
