// Two pages that a formula ranks the wrong way. Whatever proposes them, they're checked here.
import ./amounts { Amount, Pair }
import ./blame { Suspect }
import ./estimates { Estimator, Reading }
import ./formula { Direction, Formula, Page, Signal, Value, exact }
import ./fraction { Fraction, one }
import ./precision { digits_to_confirm, most_digits_for_a_page, usual_digits }
import ./region { power_of_ten_within }
import ./search { Lead }
import ./work

// It gives up on a place once this many pairs there have been too close to put in order.
const most_close_calls = 4

// A value may be exactly on a decimal, so finding the nearest ones only gets this many times the
// digits that it took to part the scores.
const extra_digits = 16

pub data Scored { page: Page, score: Amount }

// `lower` is the page with the lower value of the signal.
pub type Counterexample {
  formula: ProofOnly<Formula>,
  pub readonly signal: Size,
  pub readonly lower: Scored,
  pub readonly higher: Scored,
  pub readonly suspect: Suspect?,  // It has none if the numbers were too long to follow.
  has_nearest_ends: Bool,
}
  // Both pages are in the declared ranges, and have the scores that are shown.
  claim @signal < @formula.signals.size
    and @formula.admits(exact(@lower.page))
    and @formula.admits(exact(@higher.page))
  claim if @formula.is_rational() { @lower.is_exact(@formula) and @higher.is_exact(@formula) }
  // They differ in this signal, and in no other.
  claim is_less(@lower.page[@signal], @higher.page[@signal])
  claim every i in 0..@lower.page.size { i == @signal or @lower.page[i] == @higher.page[i] }
  // The page that's better by the signal's declared direction has the strictly lower score. If
  // those are ranges, all of one is below all of the other.
  claim match @formula.signals[@signal].direction {
    some(:increasing) => is_under(@higher.score, @lower.score)
    some(:decreasing) => is_under(@lower.score, @higher.score)
    none => false
  }

pub spec fn Counterexample.is_about(self, formula: Formula, signal: Size) -> Bool {
  opaque
  identical(@formula, formula) and @signal == signal
}

pub fn Counterexample.scores(self) -> Pair { Pair { from: @lower.score, to: @higher.score } }

spec fn is_less(a: Fraction, b: Fraction) -> Bool { a.number().is_below(b.number()) }

pub spec fn is_under(a: Amount, b: Amount) -> Bool { is_less(a.high, b.low) }

spec fn is_against(direction: Direction, from: Amount, to: Amount) -> Bool {
  if direction == :increasing { is_under(to, from) } else { is_under(from, to) }
}

spec fn Scored.is_exact(self, formula: Formula) -> Bool {
  @score.low == @score.high and formula.exact_score(exact(@page)) == @score.low.number()
}

fn is_allowed(formula: Formula, page: [Fraction]) -> Bool {
  claim if result { formula.admits(exact(page)) }

  page.size == formula.signals.size
    and every i in 0..page.size { formula.signals[i].allows(page[i]) }
}

// Checks pairs of pages that differ in one signal.
type Checker {
  formula: read Formula,
  signal: Size,
  most_digits: Size,
  close_calls: Int = 0,  // How many pairs that wasn't enough to put in order.
}

// Checks the two pages that are `page` with each of these values of the signal.
fn Checker.check(edit self, page: [Fraction], low: Fraction, high: Fraction) -> Counterexample? {
  claim identical(@formula, old @formula), @signal == old @signal
  claim if result is some(found) { found.is_about(@formula, @signal) }

  direction: Direction = try @formula.signals[@signal].direction
  var lower: Page = copy page, higher: Page = copy page
  lower[@signal] = low
  higher[@signal] = high
  if not (low.is_below(high) and is_allowed(@formula, lower) and is_allowed(@formula, higher)) {
    return none
  }

  Ranking { scores, suspect } = try if @formula.has_calls() {
    @estimate(direction, lower, higher)
  } else {
    rank_exactly(@formula, direction, lower, higher)
  }

  Counterexample {
    formula: proof_only(@formula),
    signal: @signal,
    lower: Scored { page: lower, score: scores.from },
    higher: Scored { page: higher, score: scores.to },
    suspect,
    has_nearest_ends: scores.is_nearest,
  }
}

// Checks a page against the one that has a higher value of the signal.
pub fn between(formula: Formula, signal: Size, lower: Page, high: Fraction) -> Counterexample? {
  claim if result is some(found) { found.is_about(formula, signal) }

  var checker = Checker { formula, signal, most_digits: most_digits_for_a_page }
  checker.check(lower, lower[signal], high)
}

// Two scores that are in the wrong order, and the cause if one was found.
data Ranking { scores: Pair, suspect: Suspect? }

pub fn is_reversed(direction: Direction, from: Amount, to: Amount) -> Bool {
  claim result == is_against(direction, from, to)

  if direction == :increasing { to.is_below(from) } else { from.is_below(to) }
}

fn rank_exactly(formula: Formula, direction: Direction, lower: Page, higher: Page) -> Ranking? {
  from = try formula.score_of(lower).fraction()
  to = try formula.score_of(higher).fraction()
  if not is_reversed(direction, amounts.exactly(from), amounts.exactly(to)) { return none }
  scores = try amounts.pair(:exact(from), :exact(to))
  before = Reading { values: formula.values(lower) }
  after = Reading { values: formula.values(higher) }
  Ranking { scores, suspect: blame.find_suspect(formula, before, after) }
}

// Doubles the digits until the scores are apart, and a few more times if that doesn't show the
// nearest decimals. It's the ends that will be printed that have to be in the wrong order.
fn Checker.estimate(edit self, direction: Direction, lower: Page, higher: Page) -> Ranking? {
  claim identical(@formula, old @formula), @signal == old @signal
  claim if result is some(found) { is_against(direction, found.scores.from, found.scores.to) }

  (estimator, score) = (Estimator(@formula, [lower, higher]), @formula.score)
  var found: Ranking? = none, digits: Size = usual_digits, most = @most_digits, is_close = true
  while digits <= most and not work.is_spent() {
    if found is none and not estimator.may_reverse(direction, digits) { return none }
    (before, after) = (estimator.read(0, digits), estimator.read(1, digits))
    if before.values[score] is :undefined or after.values[score] is :undefined { return none }

    // If just one score is too vast to bound, a smaller step may do better.
    is_close = is_vast(before.values[score]) == is_vast(after.values[score])
    if amounts.pair(before.values[score], after.values[score]) is some(scores)
        and is_reversed(direction, scores.from, scores.to) {
      if found is none { most = digits * extra_digits }
      suspect = blame.find_suspect(@formula, before, after)
      found = Ranking { scores, suspect }
      if scores.is_nearest and suspect?.mark().values.is_nearest == true { break }
    }

    digits *= 2
  }

  if found is none and is_close { @close_calls += 1 }
  found
}

fn is_vast(value: Value) -> Bool {
  value is :within(range) and (range.low is none or range.high is none)
}

// A step is shrunk by each of these powers of ten in turn. A large one is easier to read, but only
// a tiny one shows a tiny drop in a score that's otherwise rising.
const shrinkings = [1, 2, 3, 4, 5, 6, 7, 8, 10, 12, 16, 24, 32, 64, 128, 256, 512]

// Looks for a counterexample just beside the place where a search saw trouble.
pub fn near(formula: Formula, signal: Size, lead: Lead, most_digits: Size) -> Counterexample? {
  claim if result is some(found) { found.is_about(formula, signal) }

  var checker = Checker { formula, signal, most_digits }
  match lead {
    :at(values) => {
      page = values[..formula.signals.size]
      found = checker.around(page, values[signal])
      if found is not none
          or checker.close_calls == 0
          or most_digits <= digits_to_confirm(usual_digits) {
        return found
      }

      // A score that's too vast or too flat to read there may not be at the ends of the range.
      declared = formula.signals[signal]
      checker.around(page, declared.low) else checker.around(page, declared.high)
    }
    :along(values, range) => {
      page = values[..formula.signals.size]

      // Undoing a call narrows the range to ends that have many digits, so round pages are tried
      // first. Without calls, nothing is approximated, and the ends serve as they are.
      rounder = if formula.has_calls() { checker.around(page, range.low) } else { none }
      rounder else checker.check(page, range.low, range.high)
    }
  }
}

fn Checker.around(edit self, page: [Fraction], value: Fraction) -> Counterexample? {
  claim identical(@formula, old @formula), @signal == old @signal
  claim if result is some(found) { found.is_about(@formula, @signal) }

  @close_calls = 0
  Signal { low, high, is_whole, .. } = copy @formula.signals[@signal]
  if is_whole {
    return @check(page, value.floor(), value.floor().plus(one))
      else @check(page, value.minus(one), value)
      else @straddle(page, value, one)
  }

  scale = power_of_ten_within(high.minus(low))
  var wide: Counterexample? = none
  for digits in shrinkings {
    // Smaller steps would only be closer still.
    if work.is_spent() or @close_calls >= most_close_calls { break }
    step = scale.over(fraction.whole(10).power(Size(digits)))
    found = @check_round(page, value, step)
      else @check(page, value, value.plus(step))
      else @check(page, value.minus(step), value)
      else @straddle(page, value, step)
      else continue

    // A long step may reach a score that's too tiny to write.
    if found.has_nearest_ends { return found }
    wide = wide else found
  }

  wide
}

// A threshold on a call is seldom at a round number, but the pages on each side of it can be.
fn Checker.check_round(
  edit self,
  page: [Fraction],
  value: Fraction,
  step: Fraction,
) -> Counterexample? {
  claim identical(@formula, old @formula), @signal == old @signal
  claim if result is some(found) { found.is_about(@formula, @signal) }

  if not @formula.has_calls() { return none }
  start = value.over(step).floor().times(step)
  if start == value { none } else { @check(page, start, start.plus(step)) }
}

// No digits settle a threshold such as ln(x) / ln(2) >= 3 at 8, but they do on each side of it.
fn Checker.straddle(
  edit self,
  page: [Fraction],
  value: Fraction,
  step: Fraction,
) -> Counterexample? {
  claim identical(@formula, old @formula), @signal == old @signal
  claim if result is some(found) { found.is_about(@formula, @signal) }

  if @close_calls == 0 { none } else { @check(page, value.minus(step), value.plus(step)) }
}
