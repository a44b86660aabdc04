// Compares the analysis of random formulas with a search of their pages.
import random
import ./analysis { Finding, Outcome }
import ./formula { Page }
import ./fraction { Fraction, whole }
import ./parser
import ./report
import ./samples { Axis, Model, pick, ratio }

// The ends, and each quarter from -4 to 8 with a value just to either side of each whole number.
// A wide range also has each tenth whole number.
fn grid(axis: Axis) -> List<Fraction> {
  var values: List<Fraction> = [axis.low, axis.high]
  for n in -4..=8 {
    for offset in [-1, 0, 1, 100, 200, 300] { values.push(ratio(400 * n + offset, 400)) }
  }

  for n in 10..=100 by 10 { values.push(whole(n)) }
  values.retain(value => axis.allows(value))
  values.sort_with((a, b) => a.is_below(b))
  values.dedup()
  values
}

// A page for each line of the grid along this signal. If there are too many, it takes some at
// random, and favors those through whole numbers and the ends, where thresholds coincide.
fn line_starts(edit rng: random.Rng, model: Model, signal: Size) -> List<Page> {
  var grids = model.axes.map(axis => grid(axis))
  grids[signal].truncate(1)
  var pages: List<Page> = [[]]
  for values in grids {
    pages = pages.flat_map(page => values.map(value => page + [value]))
    if pages.size <= max_lines { continue }
    (low, high) = (values[0], values[values.size - 1])
    rng.shuffle(edit pages)
    pages[max_lines / 2..].sort_by(page => {
      value = page[page.size - 1]
      not (value.is_whole() or value == low or value == high)
    })

    pages.truncate(max_lines)
  }

  pages
}

const max_lines = 30

// Returns true if the score never moves the wrong way along a line of the grid, and its slope is
// within the proof's bounds.
fn proof_holds(edit rng: random.Rng, model: Model, signal: Size, findings: [Finding]) -> Bool {
  moving = grid(model.axes[signal])
  for start in line_starts(edit rng, model, signal) {
    scores = moving.filter_map(value => {
      var page = copy start
      page[signal] = value
      model.score_of(page)
    })

    if scores.size != moving.size { return false }
    for i in 1..moving.size {
      slope = scores[i].minus(scores[i - 1]).over(moving[i].minus(moving[i - 1]))
      if slope.sign() == -model.axes[signal].direction { return false }
      if findings.any(finding => finding.measure is :jump(_)) { continue }
      if findings.all(finding => slope.is_below(finding.range.low else slope)) { return false }
      if findings.all(finding => (finding.range.high else slope).is_below(slope)) { return false }
    }
  }

  true
}

fn agrees(edit rng: random.Rng, model: Model, outcome: Outcome) -> Bool {
  match outcome.verdict {
    :proved(findings) => proof_holds(edit rng, model, outcome.signal, findings)
    :reversed(found) =>
      [found.lower, found.higher].all(each => model.score_of(each.page) == each.score)
    :undecided(_) => true
  }
}

// Checks one random formula, and returns its verdicts.
fn check_formula(seed: Int) -> analysis.Analysis {
  var rng = random.new(seed)
  model = samples.random_model(edit rng)
  text = model.source()
  parsed = parser.parse(text)
  found = analysis.analyze(parsed, effort: 40)
  expect found.outcomes.size == model.axes.count(axis => axis.direction != 0)
  if not found.outcomes.all(outcome => agrees(edit rng, model, outcome)) {
    panic("a wrong verdict on {text}")
  }

  if found.hazard is some(:by_zero(_, page)) { expect model.score_of(page) is none }
  _ = report.render(report.Source { name: "f", text }, parsed, found, is_full: true)
  found
}

test "a formula is read as the model reads it" (seed: u32) {
  var rng = random.new(seed)
  model = samples.random_model(edit rng)
  parsed = parser.parse(model.source())
  grids = model.axes.map(axis => grid(axis))
  for _ in 0..20 {
    page = grids.map(values => pick(edit rng, values))
    expect parsed.score_of(page) == model.score_of(page)
  }
}

test "no verdict is contradicted by the grid" (seed: u32) {
  set_time_limit(120s)
  _ = check_formula(seed)
}

// An analyzer that always gave up would pass the test above.
test "nearly every formula that has a score is decided" {
  set_time_limit(120s)
  var proved = 0, reversed = 0, undecided = 0
  for seed in 0..500 {
    found = check_formula(seed)
    if found.hazard is not none { continue }
    for outcome in found.outcomes {
      match outcome.verdict {
        :proved(_) => proved += 1
        :reversed(_) => reversed += 1
        :undecided(_) => undecided += 1
      }
    }
  }

  expect proved > 400 and reversed > 150 and undecided * 100 < proved + reversed
}
