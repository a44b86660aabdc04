// Compares the analysis of random formulas with a search of their pages.
import random
import ./analysis { Finding, Outcome }
import ./parser
import ./probes { grid }
import ./report
import ./samples { Model, pick }

// Returns true if the score never moves the wrong way along a line of the grid, and its slope is
// within the proof's bounds.
fn proof_holds(edit rng: random.Rng, model: Model, signal: Size, findings: [Finding]) -> Bool {
  for line in probes.lines(edit rng, model, signal) {
    moving = line.map(page => page[signal])
    scores = line.filter_map(page => model.score_of(page))
    if scores.size != moving.size { return false }
    for i in 1..moving.size {
      slope = scores[i].minus(scores[i - 1]).over(moving[i].minus(moving[i - 1]))
      if slope.sign() == -model.axes[signal].direction { return false }
      if findings.any(finding => finding.measure is :jump(_)) { continue }
      if findings.all(finding => slope.is_below(finding.range.low else slope)) { return false }
      if findings.all(finding => (finding.range.high else slope).is_below(slope)) { return false }
    }
  }

  true
}

fn agrees(edit rng: random.Rng, model: Model, outcome: Outcome) -> Bool {
  match outcome.verdict {
    :proved(findings) => proof_holds(edit rng, model, outcome.signal, findings)
    :reversed(found) =>
      [found.lower, found.higher].all(each => model.score_of(each.page) == each.score)
    :undecided(_) => true
  }
}

// This also moves the signals that have no direction, or that aren't proved.
fn has_every_score(edit rng: random.Rng, model: Model) -> Bool {
  for signal in 0..model.axes.size {
    pages = probes.lines(edit rng, model, signal).join([])
    if pages.any(page => model.score_of(page) is none) { return false }
  }

  true
}

// Checks one random formula, and returns its verdicts.
fn check_formula(seed: Int) -> analysis.Analysis {
  var rng = random.new(seed)
  model = samples.random_model(edit rng)
  text = model.source()
  parsed = parser.parse(text)
  found = analysis.analyze(parsed, effort: 40)
  expect found.outcomes.size == model.axes.count(axis => axis.direction != 0)
  if not found.outcomes.all(outcome => agrees(edit rng, model, outcome)) {
    panic("a wrong verdict on {text}")
  }

  match found.hazard {
    none => if not has_every_score(edit rng, model) { panic("a division by zero in {text}") }
    some(:by_zero(_, page)) => expect model.score_of(page) is none
    some(:undecided(_, _)) => {}
  }

  _ = report.render(report.Source { name: "f", text }, parsed, found, is_full: true)
  found
}

test "a formula is read as the model reads it" (seed: u32) {
  var rng = random.new(seed)
  model = samples.random_model(edit rng)
  parsed = parser.parse(model.source())
  grids = model.axes.map(axis => grid(axis))
  for _ in 0..20 {
    page = grids.map(values => pick(edit rng, values))
    expect parsed.score_of(page) == model.score_of(page)
  }
}

test "no verdict is contradicted by the grid" (seed: u32) {
  set_time_limit(120s)
  _ = check_formula(seed)
}

// An analyzer that always gave up would pass the test above.
test "nearly every formula that has a score is decided" {
  set_time_limit(120s)
  var proved = 0, reversed = 0, undecided = 0
  for seed in 0..500 {
    found = check_formula(seed)
    if found.hazard is not none { continue }
    for outcome in found.outcomes {
      match outcome.verdict {
        :proved(_) => proved += 1
        :reversed(_) => reversed += 1
        :undecided(_) => undecided += 1
      }
    }
  }

  expect proved > 400 and reversed > 150 and undecided * 100 < proved + reversed
}
