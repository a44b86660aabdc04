// Two pages that a formula ranks the wrong way. Whatever proposes them, they're checked here.
import ./blame { Culprit }
import ./formula { Direction, Formula, Page, exact }
import ./fraction { Fraction, one }
import ./region { power_of_ten_within }
import ./search { Lead }
import ./work

pub data Scored { page: Page, score: Fraction }

// `lower` is the page with the lower value of the signal.
pub type Counterexample {
  formula: ProofOnly<Formula>,
  pub readonly signal: Size,
  pub readonly lower: Scored,
  pub readonly higher: Scored,
  pub readonly culprit: Culprit,
}
  // Both pages are in the declared ranges, and have the scores that are shown.
  claim @signal < @formula.signals.size
    and @formula.admits(exact(@lower.page))
    and @formula.admits(exact(@higher.page))
  claim @formula.exact_score(exact(@lower.page)) == @lower.score.number()
    and @formula.exact_score(exact(@higher.page)) == @higher.score.number()
  // They differ in this signal, and in no other.
  claim is_less(@lower.page[@signal], @higher.page[@signal])
  claim every i in 0..@lower.page.size { i == @signal or @lower.page[i] == @higher.page[i] }
  // The page that's better by the signal's declared direction has the strictly lower score.
  claim match @formula.signals[@signal].direction {
    some(:increasing) => is_less(@higher.score, @lower.score)
    some(:decreasing) => is_less(@lower.score, @higher.score)
    none => false
  }

pub spec fn Counterexample.is_about(self, formula: Formula, signal: Size) -> Bool {
  opaque
  identical(@formula, formula) and @signal == signal
}

spec fn is_less(a: Fraction, b: Fraction) -> Bool { a.number().is_below(b.number()) }

fn is_allowed(formula: Formula, page: [Fraction]) -> Bool {
  claim if result { formula.admits(exact(page)) }

  page.size == formula.signals.size
    and every i in 0..page.size { formula.signals[i].allows(page[i]) }
}

// Checks the two pages that are `page` with each of these values of the signal.
pub fn check(
  formula: Formula,
  signal: Size,
  page: [Fraction],
  low: Fraction,
  high: Fraction,
) -> Counterexample? {
  claim if result is some(found) { found.is_about(formula, signal) }

  direction: Direction = try formula.signals[signal].direction
  var lower_page: Page = copy page, higher_page: Page = copy page
  lower_page[signal] = low
  higher_page[signal] = high
  if not (low.is_below(high)
      and is_allowed(formula, lower_page)
      and is_allowed(formula, higher_page)) {
    return none
  }

  lower_score = try formula.score_of(lower_page).fraction()
  higher_score = try formula.score_of(higher_page).fraction()
  is_reversed = match direction {
    :increasing => higher_score.is_below(lower_score)
    :decreasing => lower_score.is_below(higher_score)
  }

  if not (is_reversed
      and lower_score.length().pay_to_print()
      and higher_score.length().pay_to_print()) {
    return none
  }

  culprit = blame.find_culprit(formula, lower_page, higher_page) else Culprit {
    span: formula.nodes[formula.score].span,
    is_threshold: false,
    from: lower_score,
    to: higher_score,
  }

  Counterexample {
    formula: proof_only(formula),
    signal,
    lower: Scored { page: lower_page, score: lower_score },
    higher: Scored { page: higher_page, score: higher_score },
    culprit,
  }
}

// A step is shrunk by each of these powers of ten in turn. A large one is easier to read, but only
// a tiny one shows a tiny drop in a score that's otherwise rising.
const shrinkings = [1, 2, 3, 4, 5, 6, 7, 8, 10, 12, 16, 24, 32, 64, 128, 256, 512]

// Looks for a counterexample just beside the place where a search saw trouble.
pub fn near(formula: Formula, signal: Size, lead: Lead) -> Counterexample? {
  claim if result is some(found) { found.is_about(formula, signal) }

  declared = formula.signals[signal]
  match lead {
    :along(values, range) =>
      check(formula, signal, values[..formula.signals.size], range.low, range.high)
    :at(values) => {
      page = values[..formula.signals.size]
      value = page[signal]
      if declared.is_whole {
        return check(formula, signal, page, value.floor(), value.floor().plus(one))
          else check(formula, signal, page, value.minus(one), value)
      }

      scale = power_of_ten_within(declared.high.minus(declared.low))
      for digits in shrinkings {
        if work.is_spent() { break }
        step = scale.over(fraction.whole(10).power(Size(digits)))
        found = check(formula, signal, page, value, value.plus(step))
          else check(formula, signal, page, value.minus(step), value)
        if found is not none { return found }
      }

      none
    }
  }
}
