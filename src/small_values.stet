// A search starts from the middles and the ends of the ranges. On a wide one, a decay is too tiny
// to write there, and a ratio or a cap is flat. This tries the small values that real pages have.
import random
import ./amounts { Amount }
import ./counterexample { Counterexample, is_reversed }
import ./estimates
import ./formula { Direction, Formula, Page, Signal }
import ./fraction { Fraction, whole }
import ./lowering
import ./precision { usual_digits }
import ./study { Study }
import ./work { Work }

// How far each value is from its signal's origin, in hundredths. The plainest come first.
const round_distances = [
  0, 100, 200, 500, 1000, 2000, 5000, 10_000, 20_000, 50_000, 100_000, 50, 10, 1,
]

// These take longer, but show a peak that's between two round values.
const whole_distances: List<Int> = List.filled_by(101, i => 100 * i)

// One page's long numbers can't take more of the work that's left than this part.
const pages_to_afford = 50

fn within_range(signal: Signal, value: Fraction) -> Fraction {
  value.max(signal.low).min(signal.high)
}

// The values that are no further than this from the origin, which is the one nearest to zero.
fn ends_within(signal: Signal, distance: Fraction) -> List<Fraction> {
  origin = within_range(signal, fraction.zero)
  [origin.plus(distance), origin.minus(distance)].map(value => within_range(signal, value))
}

fn values_of(signal: Signal, distances: [Int]) -> List<Fraction> {
  Work.spend(300 * distances.size)
  all = distances.flat_map(each => ends_within(signal, whole(each).over(whole(100))))
  Set.of(all.filter(value => signal.allows(value))).keys()
}

// Ends each range this far from its origin. Returns none if none goes further.
fn cut_down(formula: Formula, reach: Int) -> Formula? {
  var near: Formula = copy formula
  for edit signal in near.signals {
    ends = ends_within(signal, whole(reach))
    (signal.high, signal.low) = (ends[0], ends[1])
  }

  if near.signals == formula.signals { none } else { near }
}

// A reversal may be too narrow for a few small values to show, so it's also searched for in the
// usual way on shorter ranges. A proof there says nothing of the whole.
pub fn find_reversal(study: Study) -> Counterexample? {
  claim if result is some(found) { found.is_about(study.formula, study.signal) }

  // A higher effort only brings more work, since the combinations of many signals never run out.
  effort = min(study.effort, work.usual_effort)
  plain = work.within(Work.left() / 3 * 2, () => on_grids(study.formula, study.signal, effort))
  if plain is not none { return plain }
  for reach in [100, 10] {
    if work.is_spent() { break }
    near = cut_down(study.formula, reach) else continue
    verdict = work.within(
      Work.left() / 2,
      () => Study { ..study, formula: near, effort }.decide(lowering.lower(near)),
    )
    if verdict is :reversed(found) {
      high = found.higher.page[study.signal]
      return counterexample.between(study.formula, study.signal, found.lower.page, high)
    }
  }

  none
}

fn on_grids(formula: Formula, signal: Size, effort: Int) -> Counterexample? {
  claim if result is some(found) { found.is_about(formula, signal) }

  work.within(Work.left() / 2, () => on_grid(formula, signal, effort, round_distances))
    else on_grid(formula, signal, effort, whole_distances)
}

// Runs a signal through its small values, with up to `effort` choices of the others' values.
fn on_grid(formula: Formula, signal: Size, effort: Int, distances: [Int]) -> Counterexample? {
  claim if result is some(found) { found.is_about(formula, signal) }

  Work.spend(20 * formula.nodes.size)
  var used = Set<Size>()
  for node in formula.nodes {
    if node.expression is :signal(index) { _ = used.add(index) }
  }

  var choices = List<List<Fraction>>(), count = 1
  for index, declared in formula.signals {
    if work.is_spent() { return none }
    is_varied = index != signal and used.has(index)
    values = values_of(declared, if is_varied { distances } else { distances[..1] })
    count = count.saturating_mul(values.size)
    choices.push(values)
  }

  var line = values_of(formula.signals[signal], distances)
  line.sort_with((a, b) => a.is_below(b))

  // The others first move together. The seed is fixed, so every run makes the same choices.
  var tried = Set<Page>(), rng = random.new(0), round = 0
  while tried.size < min(count, effort) and not work.is_spent() {
    Work.spend(100 * choices.size)
    page = choices.map(
      values => values[
        if round < round_distances.size { round % values.size } else { rng.below(values.size) }
      ]
    )
    round += 1
    if tried.add(page) and along(formula, signal, page, line) is some(found) { return found }
  }

  none
}

// Compares a page's scores at each two neighbors among these values of the signal. The largest drop
// is the plainest to read.
fn along(formula: Formula, signal: Size, start: Page, values: [Fraction]) -> Counterexample? {
  claim if result is some(found) { found.is_about(formula, signal) }

  direction: Direction = try formula.signals[signal].direction
  var last: (Page, Amount)? = none, drops = List<Drop>()
  reserve = Work.left() / 2  // For checking a drop.
  for value in values {
    if work.is_spent() or (not drops.is_empty() and Work.left() < reserve) { break }
    var page = copy start
    page[signal] = value
    reading = work.within(
      Work.left() / pages_to_afford,
      () => estimates.read_page(formula, page, usual_digits),
    )
    score = Amount.of(reading.values[formula.score]) else continue
    if last is some((lower, before)) and is_reversed(direction, before, score) {
      drops.push(Drop {
        lower,
        high: value,
        size: before.low.minus(score.low).max(score.low.minus(before.low)),
      })
    }

    last = (page, score)
  }

  drops.sort_with((a, b) => b.size.is_below(a.size))
  for drop in drops {
    found =
      work.within(work.most(), () => counterexample.between(formula, signal, drop.lower, drop.high))
    if found is not none or work.is_spent() { return found }
  }

  none
}

// The score moves about this far the wrong way, when a page's signal is raised to `high`.
data Drop { lower: Page, high: Fraction, size: Fraction }
