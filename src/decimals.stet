// Rounds a counterexample's numbers for --decimals, but never so far that it stops being one.
import big
import ./amounts { Amount, Pair }
import ./blame { Culprit, Mark }
import ./budget { as_try_at_rounding }
import ./cliffs { Traced }
import ./counterexample { Counterexample, is_under }
import ./estimates { Estimator }
import ./formula { Formula, NodeId, Page }
import ./fraction { Fraction }
import ./precision { usual_digits }
import ./work { Work }

// No decimal is on a threshold such as 1/3, so pages only get this many more places.
const most_extra_places = 20

// What a report prints of a counterexample.
pub data Figures { lower: Page, higher: Page, scores: Pair, culprit: Culprit }

pub fn as_found(traced: Traced) -> Figures {
  Figures {
    lower: traced.found.lower.page,
    higher: traced.found.higher.page,
    scores: traced.found.scores(),
    culprit: traced.culprit,
  }
}

// An exact value is shown as it is, or as its nearest decimal at some number of places.
spec fn is_rounded(known: Amount, shown: Amount) -> Bool {
  opaque
  known.low != known.high or shown == known or any places: Size {
    shown.low == shown.high
      and shown.low.value().equals(known.low.value().rounded(big.power(10, places)))
  }
}

// These are the same two values, and strictly in the same order.
spec fn stands_for(shown: Pair, from: Amount, to: Amount) -> Bool {
  is_rounded(from, shown.from)
    and is_rounded(to, shown.to)
    and if is_under(from, to) {
      is_under(shown.from, shown.to)
    } else {
      is_under(shown.to, shown.from)
    }
}

pub fn rounded(formula: Formula, traced: Traced, places: Size) -> Figures {
  // However few places are asked for, the pages and the scores that are printed are those of one
  // counterexample.
  claim if traced.found.is_about(formula, traced.found.signal) {
    any real: Counterexample {
      real.is_about(formula, traced.found.signal)
        and result.lower == real.lower.page
        and result.higher == real.higher.page
        and stands_for(result.scores, real.lower.score, real.higher.score)
    }
  }

  moved = work.within(Work.left() / 2, () => on_round_pages(formula, traced, places))
  Figures { lower, higher, scores, culprit } = as_found(moved)
  mark = culprit.mark
  Figures {
    lower,
    higher,
    scores: work.within(
      Work.left() / 2,
      () => apart(formula, moved.found, formula.score, scores, places),
    ),
    culprit: Culprit {
      kind: culprit.kind,
      mark: Mark { ..mark, values: apart(formula, moved.found, mark.node, mark.values, places) },
    },
  }
}

// Rounding may make two pages the same, or take one out of range or over a threshold. So they get
// as few more places as leave them a counterexample, and otherwise stay exact.
fn on_round_pages(formula: Formula, traced: Traced, least: Size) -> Traced {
  claim if traced.found.is_about(formula, traced.found.signal) {
    result.found.is_about(formula, traced.found.signal)
  }

  found = traced.found
  signal = found.signal
  for places in least..=least + most_extra_places {
    lower = found.lower.page.map(value => value.to_places(places))
    high = found.higher.page[signal].to_places(places)
    if lower == found.lower.page and high == found.higher.page[signal] { break }
    if work.is_spent() { break }
    if as_try_at_rounding(formula, () => counterexample.between(formula, signal, lower, high))
        is some(moved) {
      return cliffs.trace_in_place(formula, moved)
    }
  }

  traced
}

// Rounds what a node is worth on each page, with as few more places as show which is higher. If the
// work runs out first, they stay as they were found.
fn apart(formula: Formula, found: Counterexample, node: NodeId, known: Pair, least: Size) -> Pair {
  claim if is_under(known.from, known.to) or is_under(known.to, known.from) {
    stands_for(result, known.from, known.to)
  }

  var places = least
  loop {
    shown = Pair {
      from: round(formula, found.lower.page, node, known.from, places),
      to: round(formula, found.higher.page, node, known.to, places),
    }

    if not known.is_apart()
        or (shown.is_apart() and shown.from.is_below(shown.to) == known.from.is_below(known.to)) {
      return shown
    }

    if work.is_spent() { return known }
    places += 1
  }
}

// A range stays if its digits can't be settled.
fn round(formula: Formula, page: Page, node: NodeId, known: Amount, places: Size) -> Amount {
  claim is_rounded(known, result)

  decimal = known.to_places(places)
    else as_try_at_rounding(formula, () => settle(formula, page, node, places))
  amounts.exactly(decimal else return known)
}

// Doubles the digits until all of a node's range rounds to one decimal. No number of them is enough
// if it's exactly on a half, as ln(2) / ln(4) is.
fn settle(formula: Formula, page: Page, node: NodeId, places: Size) -> Fraction? {
  if work.is_spent() { return none }
  estimator = Estimator(formula, [page])
  var digits: Size = places + usual_digits
  while not work.is_spent() {
    if Amount.of(estimator.read(0, digits).values[node]) is some(range)
        and range.to_places(places) is some(decimal) {
      return decimal
    }

    // A range may be wide for some other reason, and then a reading spends nothing on its digits.
    Work.spend(100 * digits)
    digits *= 2
  }

  none
}
