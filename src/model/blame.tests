// Checks what a counterexample blames, on random formulas and pages.
import random
import /src/formula { Page }
import /src/fraction { Fraction, one, whole, zero }
import /src/parser
import /src/printed { Section, halves }
import /src/probes
import /src/samples { Axis, Model, Sample, Threshold, ratio }
import ./trial { Trial, blamed_values, nearest_apart }

fn Trial.is_cliff(self, threshold: Threshold, signal: Size, pages: [Page]) -> Bool {
  // At a guard that has no limit, a whole signal's step is the jump.
  axis = @model.axes[signal]
  if axis.is_whole and pages[1][signal] == pages[0][signal].plus(one) {
    for i, page in pages {
      is_on_it = @model.limit(threshold.gap, page, page) == zero
      if is_on_it and @model.limit(@model.score, page, pages[1 - i]) is none { return true }
    }
  }

  hair = ratio(1, 10).power(20)
  probes.crossings(@model, threshold, signal, pages).any(
    ((before, after)) => @model.score_of(before) is some(from)
      and @model.score_of(after) is some(to)
      and hair.is_below(from.minus(to).times(whole(axis.direction)))
  )
}

// Both pages reach the expression that starts at this place, so neither has a score if it divides
// by zero. The parser and its evaluator are checked against the model below.
fn Trial.check_is_reached(self, start: Size, pages: [Page]) {
  var source = @model.source()
  source.insert(start, "1 / 0 * ")
  trapped = parser.parse(source)
  for page in pages {
    @demand(trapped.score_of(page) is :undefined, "the marked expression to be reached", page)
  }
}

fn Trial.values_of(self, expression: Str, pages: [Page]) -> List<Fraction> {
  alone = parser.parse("{halves(@model.source(), "score = ").0} score = {expression}")
  pages.map(page => alone.score_of(page).fraction() else panic("it's reached"))
}

// If an expression is blamed, both pages reach it, and it has the values that are shown. If a
// threshold or a row is, the score jumps the wrong way somewhere that the signal crosses it between
// the pages. Returns whether it's one of those.
pub fn check_blame(
  trial: Trial,
  signal: Size,
  section: Section,
  pages: [Page],
  places: Size? = none,
) -> Bool {
  place = halves(section.lines[3], ": ").0.split(':').filter_map(part => part.to_int())
  source = trial.model.source()
  offset = Size(source.lines()[..place[0] - 1].sum(line => line.size + 1) + place[1] - 1)
  marked = source[offset..].first_bytes(section.lines[5].size)
  is_cut = marked.size >= 90  // The marks stop at the end of a long line.
  if not section.lines[3].contains("crossing this threshold") {
    trial.check_is_reached(offset, pages)
    if is_cut { return false }
    values = trial.values_of(marked, pages)
    expected = places.map(least => nearest_apart(values, least)) else values
    trial.demand(blamed_values(section) == expected, "the values of {marked}", pages[0])
    return false
  }

  start = "`{marked}{if is_cut { "" } else { "`" }}"
  is_guilty = trial.model.thresholds()
    .any(each => each.text.starts_with(start) and trial.is_cliff(each, signal, pages))
  trial.demand(is_guilty, "a jump the wrong way at {marked}", pages[0])
  true
}

test "a blamed threshold jumps the wrong way, and both pages reach a blamed expression" {
  set_time_limit(240s)
  var rng = random.new(1), count = 0
  for i in 0..3000 {
    model = if i % 5 == 0 {
      samples.random_junction(edit rng)
    } else {
      samples.random_model(edit rng)
    }

    trial = Trial { model, text: "" }
    section = trial.report_on(0, trial.random_reversal(edit rng) else continue)
    if check_blame(trial, 0, section, trial.check_pages(0, section).0) { count += 1 }
  }

  expect count > 200
}

test "of the rows that jump the wrong way, the first is blamed, with its own jump" (seed: u32) {
  var rng = random.new(seed)
  rows = List.filled_by(2 + rng.below(9), i => (whole(i), whole(rng.below(9))))
  (rises, peak) = (rng.below(2) == 0, whole(rng.below(9)))

  // One step of x crosses every row, from either end, and the score is highest at the peak.
  x: Sample = :signal(0)
  input: Sample =
    :apply("*", :number(whole(10)), if rises { x } else { :apply("-", :number(one), x) })
  model = Model {
    axes: [Axis { name: "x", low: zero, high: one, is_whole: true, direction: 1 }],
    tables: [samples.Table { is_curve: false, rows }],
    lets: [],
    score: :negate(:power(:apply("-", :lookup(0, input), :number(peak)), 2)),
  }

  (trial, pages): (Trial, List<Page>) = (Trial { model, text: "" }, [[zero], [one]])
  if not trial.is_reversed(0, pages) { return }
  section = trial.report_on(0, pages)
  for i in 1..rows.size {
    (from, to) = if rises { (rows[i - 1].1, rows[i].1) } else { (rows[i].1, rows[i - 1].1) }
    if from.minus(peak).power(2).is_below(to.minus(peak).power(2)) {
      column = trial.model.source().lines()[1].find_bytes("({i}, ") else panic("it's written")
      expect section.lines[3]
        == "f:2:{column + 1}: crossing this threshold takes its branch from {from} to {to}"
      return
    }
  }

  panic("some row lowers the score")
}
