// Checks all that the printed report says of a random formula, against a search of its pages.
import random
import ./analysis { Analysis, Outcome }
import ./budget { Budget }
import ./counterexample
import ./formula { Page }
import ./fraction { Fraction, one, whole, zero }
import ./parser
import ./printed {
  Analyzed, Bound, Printed, Section, analyzed, halves, read_bound, read_number, read_page,
}
import ./probes { grid, moved }
import ./samples { Axis, Model, Sample, Threshold, pick, ratio }

// A formula, and its report.
type Trial { model: Model, text: Text }

fn Trial.demand(self, is_true: Bool, what: Str, page: [Fraction] = []) {
  if is_true { return }
  panic("expected {what} at {page.map(value => "{value}")} in\n{@model.source()}{@text}")
}

fn Trial.score_of(self, page: [Fraction]) -> Fraction {
  score = @model.score_of(page)
  @demand(score is not none, "a score", page)
  score else panic("it was just checked")
}

fn Trial.check_is_allowed(self, page: Page) {
  for i, axis in @model.axes { @demand(axis.allows(page[i]), "a page in the ranges", page) }
}

// How fast the score changes from one page to another, or none if either has no score.
fn Trial.rate(self, signal: Size, from: Page, to: Page) -> Fraction? {
  rise = (try @model.score_of(to)).minus(try @model.score_of(from))
  rise.over(to[signal].minus(from[signal]))
}

// The score never moves the wrong way along a line.
fn Trial.check_direction(self, signal: Size, bounds: [Bound], line: [Page]) {
  scores = line.map(page => @score_of(page))
  has_jumps = bounds.any(bound => bound.subject.starts_with("the jump"))
  for i in 1..line.size {
    rate = scores[i].minus(scores[i - 1]).over(line[i][signal].minus(line[i - 1][signal]))
    @demand(rate.sign() != -@model.axes[signal].direction, "no reversal", line[i])
    if has_jumps { continue }
    @demand(bounds.any(bound => not rate.is_below(bound.low else rate)), "a lower bound", line[i])
    @demand(bounds.any(bound => not (bound.high else rate).is_below(rate)), "a top bound", line[i])
  }
}

// Every bound on the slope or the step holds just after this page, if its `where` does. Returns
// false if none of them applies.
fn Trial.check_rates(self, signal: Size, bounds: [Bound], page: Page) -> Bool {
  // Between two pages, the score's rate is its slope at some point, so this needs no tolerance.
  hair = ratio(1, 1_000_000_007)
  (near, far, next) = (
    moved(page, signal, page[signal].plus(hair)),
    moved(page, signal, page[signal].plus(hair).plus(hair)),
    moved(page, signal, page[signal].plus(one)),
  )

  is_smooth = @model.visit(near).path == @model.visit(far).path
  (slope, step) = (@rate(signal, near, far), @rate(signal, page, next))
  var is_covered = false
  for bound in bounds {
    (rate, ends) = match bound.subject {
      "the slope" => (if is_smooth { slope } else { none }, [near, far])
      "the change for a step of 1" => (step, [page, page])
      else => continue
    }

    if not bound.may_apply(ends[0]) { continue }
    is_covered = true
    if rate is some(value) and bound.surely_applies(ends[1]) {
      @demand(bound.covers(value), "a bound on {bound.subject} that covers {value}", page)
    }
  }

  is_covered
}

// The bounds on a jump at a threshold on this page: all of those that surely apply, or else any one
// that may. Returns none if the report has none.
fn jump_bounds(bounds: [Bound], threshold: Threshold, page: Page) -> Bound? {
  own = bounds.filter(each => each.subject == "the jump at {threshold.text}")
  sure = own.filter(each => each.surely_applies(page))
  candidates = if sure.is_empty() { own.filter(each => each.may_apply(page)) } else { sure }
  var all = copy try candidates.first()
  for each in candidates {
    all = if sure.is_empty() { all.either(each) } else { all.both(each) }
  }

  all
}

// The score may jump on reaching a page, and on leaving it. Each jump is the sum of one for each
// threshold that the signal moves on or off there, which is zero or else within its bounds.
fn Trial.check_jumps(self, signal: Size, bounds: [Bound], thresholds: [Threshold], page: Page) {
  axis = @model.axes[signal]
  score = @model.score_of(page) else return
  hair = ratio(1, 10).power(60)
  var jumps = List<Fraction>(), met = List<(Threshold, Int)>()
  for way in [-1, 1] {
    beside = moved(page, signal, page[signal].plus(hair.times(whole(way))))
    if beside[signal].is_below(axis.low) or axis.high.is_below(beside[signal]) { continue }
    limit = @model.limit(@model.score, page, beside) else continue
    jump = limit.minus(score).times(whole(way))

    var total: Bound? = none
    for threshold in thresholds {
      if @model.limit(threshold.gap, page, beside) != zero { continue }
      side = @model.limit(threshold.gap, beside, beside)?.sign() else continue
      if side == 0 { continue }
      met.push((threshold, side))
      share = jump_bounds(bounds, threshold, page) else continue
      total = total.map(others => others.either(share).either(others.plus(share))) else share
    }

    is_covered = jump.is_zero() or total?.covers(jump) == true
    @demand(is_covered, "a bound that covers a jump of {jump}", page)
    jumps.push(jump)
  }

  // If the signal goes right through one threshold alone, a bound that leaves zero out is a
  // promise.
  if met is [(threshold, before), (same, after)] and same == threshold and before == -after {
    bound = jump_bounds(bounds, threshold, page) else return
    is_shared = thresholds.count(each => each.text == threshold.text) > 1
    @demand(is_shared or jumps.any(jump => bound.covers(jump)), "a jump within its bounds", page)
  }
}

fn Trial.check_proof(self, signal: Size, section: Section, lines: [List<Page>]) {
  axis = @model.axes[signal]
  @demand((section.lines == ["it has only one value"]) == (axis.low == axis.high), "one value")
  if axis.low == axis.high { return }
  bounds = section.lines.map(line => read_bound(@model, line))
  for bound in bounds {
    end = if axis.direction > 0 { bound.low } else { bound.high }
    @demand(end is some(value) and value.sign() != -axis.direction, "bounds of the right sign")
    alike = bounds.count(each => each.subject == bound.subject and each.conditions.is_empty())
    @demand(alike <= 1, "{bound.subject} to name one thing")
  }

  thresholds = @model.thresholds()
  has_slopes = bounds.any(bound => bound.subject == "the slope")
  for line in lines {
    @check_direction(signal, bounds, line)
    for page in line[..line.size - 1] {
      @demand(@check_rates(signal, bounds, page), "a bound for every page", page)
    }

    if not has_slopes { continue }
    for page in probes.edges(@model, line) { @check_jumps(signal, bounds, thresholds, page) }
  }
}

// Returns the two pages, and the two scores that are printed.
fn Trial.check_pages(self, signal: Size, section: Section) -> (List<Page>, List<Fraction>) {
  a = read_page(@model, section.lines[0], "page A")
  b = read_page(@model, section.lines[1], "page B")
  for page in [a, b] { @check_is_allowed(page) }
  @demand(a[signal].is_below(b[signal]) and moved(a, signal, b[signal]) == b, "one difference")

  Axis { name, direction, .. } = @model.axes[signal]
  order = if direction > 0 { "lower" } else { "higher" }
  scores = halves(section.lines[2], "B has more {name}, but scores {order}: A = ").1
  (of_a, of_b) = halves(scores, ", B = ")
  @demand(@score_of(b).minus(@score_of(a)).sign() == -direction, "the wrong order")
  ([a, b], [read_number(of_a), read_number(of_b)])
}

fn Trial.check_counterexample(self, signal: Size, section: Section) {
  (pages, scores) = @check_pages(signal, section)
  @demand(scores == pages.map(page => @score_of(page)), "their scores")
  _ = @check_blame(signal, section, pages)
}

fn Trial.is_cliff(self, threshold: Threshold, signal: Size, pages: [Page]) -> Bool {
  // At a guard that has no limit, a whole signal's step is the jump.
  axis = @model.axes[signal]
  if axis.is_whole and pages[1][signal] == pages[0][signal].plus(one) {
    for i, page in pages {
      is_on_it = @model.limit(threshold.gap, page, page) == zero
      if is_on_it and @model.limit(@model.score, page, pages[1 - i]) is none { return true }
    }
  }

  hair = ratio(1, 10).power(20)
  probes.crossings(@model, threshold, signal, pages).any(
    ((before, after)) => @model.score_of(before) is some(from)
      and @model.score_of(after) is some(to)
      and hair.is_below(from.minus(to).times(whole(axis.direction)))
  )
}

// Both pages reach the expression that starts at this place, so neither has a score if it divides
// by zero. The parser and its evaluator are checked against the model below.
fn Trial.check_is_reached(self, start: Size, pages: [Page]) {
  var source = @model.source()
  source.insert(start, "1 / 0 * ")
  trapped = parser.parse(source)
  for page in pages {
    @demand(trapped.score_of(page) is :undefined, "the marked expression to be reached", page)
  }
}

fn Trial.values_of(self, expression: Str, pages: [Page]) -> List<Fraction> {
  alone = parser.parse("{halves(@model.source(), "score = ").0} score = {expression}")
  pages.map(page => alone.score_of(page).fraction() else panic("it's reached"))
}

// If an expression is blamed, both pages reach it, and it has the values that are shown. If a
// threshold or a row is, the score jumps the wrong way somewhere that the signal crosses it between
// the pages. Returns whether it's one of those.
fn Trial.check_blame(
  self,
  signal: Size,
  section: Section,
  pages: [Page],
  places: Size? = none,
) -> Bool {
  place = halves(section.lines[3], ": ").0.split(':').filter_map(part => part.to_int())
  source = @model.source()
  offset = Size(source.lines()[..place[0] - 1].sum(line => line.size + 1) + place[1] - 1)
  marked = source[offset..].first_bytes(section.lines[5].size)
  is_cut = marked.size >= 90  // The marks stop at the end of a long line.
  if not section.lines[3].contains("crossing this threshold") {
    @check_is_reached(offset, pages)
    if is_cut { return false }
    values = @values_of(marked, pages)
    expected = places.map(least => nearest_apart(values, least)) else values
    @demand(blamed_values(section) == expected, "the values of {marked}", pages[0])
    return false
  }

  start = "`{marked}{if is_cut { "" } else { "`" }}"
  is_guilty =
    @model.thresholds().any(each => each.text.starts_with(start) and @is_cliff(each, signal, pages))
  @demand(is_guilty, "a jump the wrong way at {marked}", pages[0])
  true
}

fn nearest(values: [Fraction], places: Size) -> List<Fraction> {
  scale = whole(10).power(places)
  values.map(x => {
    sign = whole(x.sign())
    x.times(sign).times(scale).plus(ratio(1, 2)).floor().over(scale).times(sign)
  })
}

fn Trial.is_reversed(self, signal: Size, pages: [Page]) -> Bool {
  pages.all(page => every i in 0..page.size { @model.axes[i].allows(page[i]) })
    and @model.score_of(pages[0]) is some(a)
    and @model.score_of(pages[1]) is some(b)
    and b.minus(a).sign() == -@model.axes[signal].direction
}

fn nearest_apart(values: [Fraction], least: Size) -> List<Fraction> {
  var places = least
  while nearest(values[..1], places) == nearest(values[1..], places) { places += 1 }
  nearest(values, places)
}

// Reads "f:2:9: this goes from 1 to 0".
fn blamed_values(section: Section) -> List<Fraction> {
  (from, to) = halves(halves(section.lines[3], " from ").1, " to ")
  [read_number(from), read_number(to)]
}

// The report on a counterexample that has these pages, as if the search had found them.
fn Trial.report_on(self, signal: Size, pages: [Page], places: Size? = none) -> Section {
  text = @model.source()
  parsed = parser.parse(text)
  found = counterexample.between(parsed, signal, pages[0], pages[1][signal])
    else panic("they're ranked the wrong way")
  direction = parsed.signals[signal].direction else panic("it has one")
  outcomes: List<Outcome> = [Outcome { signal, direction, verdict: :reversed(found) }]
  file = Analyzed { text, formula: parsed, found: Analysis { hazard: none, outcomes } }
  printed.read_report(file.report(:full, places)).sections[0]
}

// The rounded counterexample is still one, and has no more places than that takes. Its scores and
// its blame are those of the pages that it shows.
fn Trial.check_rounding(self, signal: Size, exact: Section, rounded: Section, least: Size) {
  (pages, _) = @check_pages(signal, exact)
  (shown_pages, shown_scores) = @check_pages(signal, rounded)
  choices = List.filled_by(21, extra => pages.map(page => nearest(page, least + extra)))
  @demand(
    shown_pages == (choices.first_where(each => @is_reversed(signal, each)) else pages),
    "the nearest pages",
  )

  scores = shown_pages.map(page => @score_of(page))
  @demand(shown_scores == nearest_apart(scores, least), "the nearest scores")
  _ = @check_blame(signal, rounded, shown_pages, least)

  // Without rounding, other pages may be shown, to find the part that's at fault.
  own = @report_on(signal, shown_pages)
  if @check_pages(signal, own).0 != shown_pages { return }
  @demand(rounded.lines[4..] == own.lines[4..], "the blame of the pages that are shown")
  @demand(blamed_values(rounded) == nearest_apart(blamed_values(own), least), "its nearest values")
}

// A doubt points into the formula, and what it does say is true.
fn Trial.check_doubt(self, signal: Size, section: Section, lines: [List<Page>]) {
  @demand(section.lines.any(line => line.starts_with("f:")), "a place")
  known = section.lines[0].strip_prefix("all that's known is that ") else return
  thresholds = @model.thresholds()
  bounds = [read_bound(@model, known)]
    + thresholds.map(each => read_bound(@model, "the jump at {each.text} is unbounded"))
  for line in lines {
    for page in line[..line.size - 1] { _ = @check_rates(signal, bounds, page) }
    for page in probes.edges(@model, line) { @check_jumps(signal, bounds, thresholds, page) }
  }
}

// Each signal that has a direction has one section, and the summary counts them.
fn Trial.check_report(self, edit rng: random.Rng) -> Tally {
  var Printed { sections, summary } = printed.read_report(@text)
  var tally = Tally { has_hazard: sections.first()?.name == "score" }
  if tally.has_hazard {
    hazard = sections.remove(0)
    if hazard.verdict == "DIVIDES BY ZERO" {
      page = read_page(@model, hazard.lines[0], "page")
      @check_is_allowed(page)
      @demand(@model.score_of(page) is none, "a division by zero", page)
    }
  }

  for signal, axis in @model.axes {
    lines = probes.lines(edit rng, @model, signal)
    if not tally.has_hazard {
      for page in lines.join([]) { _ = @score_of(page) }
    }

    if axis.direction == 0 { continue }
    @demand(sections.first()?.name == axis.name, "a verdict on {axis.name}")
    section = sections.remove(0)
    direction = if axis.direction > 0 { "increasing" } else { "decreasing" }
    if section.verdict == "proved {direction}" {
      @demand(not tally.has_hazard, "no proof while a division is in doubt")
      @check_proof(signal, section, lines)
      tally.proved += 1
    } else if section.verdict == "NOT {direction}" {
      @check_counterexample(signal, section)
      tally.reversed += 1
    } else {
      @demand(section.verdict == "UNDECIDED whether {direction}", "a known verdict")
      @check_doubt(signal, section, lines)
      tally.undecided += 1
    }
  }

  @demand(sections.is_empty(), "no other verdicts")
  expect summary == "{tally.proved} proved, {tally.reversed} reversed, {tally.undecided} undecided"
  tally
}

data Tally { has_hazard: Bool, proved: Int = 0, reversed: Int = 0, undecided: Int = 0 }

fn check_formula(seed: Int, effort: Int = 40, budget: Budget? = none) -> Tally {
  var rng = random.new(seed)
  check_model(edit rng, samples.random_model(edit rng), effort, budget)
}

fn check_model(
  edit rng: random.Rng,
  take model: Model,
  effort: Int,
  budget: Budget? = none,
) -> Tally {
  text = analyzed(model.source(), effort, budget).report(:full)
  Trial { model, text }.check_report(edit rng)
}

test "a formula is read as the model reads it" (seed: u32) {
  var rng = random.new(seed)
  model = samples.random_model(edit rng)
  parsed = parser.parse(model.source())
  grids = model.axes.map(axis => grid(axis))
  for _ in 0..20 {
    page = grids.map(values => pick(edit rng, values))
    expect parsed.score_of(page)
      == if model.score_of(page) is some(score) { :exact(score) } else { :undefined }
  }
}

test "nothing in a report is contradicted by a page" (seed: u32) {
  set_time_limit(120s)
  _ = check_formula(seed)
}

test "no page contradicts a report when the effort runs out" (seed: u32) {
  set_time_limit(120s)
  _ = check_formula(seed, effort: 1)
}

test "no page contradicts a report, wherever the work runs out" (seed: u32, size: u8) {
  set_time_limit(120s)
  steps = Int(size) * size * size / 16
  _ = check_formula(seed, budget: Budget { plain: steps, layered: steps, small: steps })
}

// A formula is only taken in layers if it's hard, so this leaves no work for the plain way.
test "no page contradicts a report on a formula that's taken in layers" {
  set_time_limit(480s)
  budget = Budget { plain: 0, layered: 1_000_000_000 }
  tallies = List.filled_by(300, seed => check_formula(1000 + seed, budget: budget))
  expect tallies.sum(each => each.proved) > 150 and tallies.sum(each => each.reversed) > 50
}

test "two thresholds that meet never hide a drop, however they're crossed" {
  set_time_limit(480s)
  var rng = random.new(0)
  tallies = List.filled_by(300, _ => check_model(edit rng, samples.random_junction(edit rng), 40))
  expect tallies.sum(each => each.proved) > 30 and tallies.sum(each => each.reversed) > 100
}

test "tables that look alike aren't confused" {
  set_time_limit(120s)
  var rng = random.new(0)
  tallies = List.filled_by(60, _ => check_model(edit rng, samples.random_lookalikes(edit rng), 40))
  expect tallies.sum(each => each.proved) > 30
}

// An analyzer that always gave up would pass the tests above.
test "nearly every formula that has a score is decided" {
  set_time_limit(480s)
  tallies = List.filled_by(500, seed => check_formula(seed)).filter(each => not each.has_hazard)
  (proved, reversed) = (tallies.sum(each => each.proved), tallies.sum(each => each.reversed))
  expect proved > 400 and reversed > 150
  expect tallies.sum(each => each.undecided) * 100 < proved + reversed
}

test "--decimals rounds each counterexample as far as it can, and changes nothing else" {
  set_time_limit(240s)
  var count = 0
  for seed in 0..300 {
    var rng = random.new(seed)
    model = if seed % 2 == 0 {
      samples.random_model(edit rng)
    } else {
      samples.random_junction(edit rng)
    }

    places: Size = pick(edit rng, [0, 0, 1, 2, 20])
    file = analyzed(model.source(), 10)
    trial = Trial { model, text: file.report(:full, places) }
    exact = printed.read_report(file.report(:full))
    rounded = printed.read_report(trial.text)
    expect rounded.summary == exact.summary and rounded.sections.size == exact.sections.size
    for i, section in exact.sections {
      if not section.verdict.starts_with("NOT") {
        expect rounded.sections[i] == section
        continue
      }

      signal =
        trial.model.axes.find_where(axis => axis.name == section.name) else panic("it's declared")
      trial.check_rounding(signal, section, rounded.sections[i], places)
      count += 1
    }
  }

  expect count > 100
}

// Two pages that x ranks the wrong way. Unlike a search's, they're often far apart and seldom
// round.
fn Trial.random_reversal(self, edit rng: random.Rng) -> List<Page>? {
  if @model.axes[0].direction == 0 { return none }
  for _ in 0..30 {
    page = @model.axes.map(axis => probes.random_value(edit rng, axis))
    pages: List<Page> = [page, moved(page, 0, probes.random_value(edit rng, @model.axes[0]))]
    if page[0].is_below(pages[1][0]) and @is_reversed(0, pages) { return pages }
  }

  none
}

test "--decimals rounds a counterexample as far as it can, wherever its pages are" {
  set_time_limit(120s)
  var rng = random.new(0), count = 0
  for _ in 0..1500 {
    trial = Trial { model: samples.random_model(edit rng), text: "" }
    pages = trial.random_reversal(edit rng) else continue
    places: Size = pick(edit rng, [0, 0, 1, 2])
    trial.check_rounding(0, trial.report_on(0, pages), trial.report_on(0, pages, places), places)
    count += 1
  }

  expect count > 300
}

test "a blamed threshold jumps the wrong way, and both pages reach a blamed expression" {
  set_time_limit(240s)
  var rng = random.new(1), count = 0
  for i in 0..3000 {
    model = if i % 5 == 0 {
      samples.random_junction(edit rng)
    } else {
      samples.random_model(edit rng)
    }

    trial = Trial { model, text: "" }
    section = trial.report_on(0, trial.random_reversal(edit rng) else continue)
    if trial.check_blame(0, section, trial.check_pages(0, section).0) { count += 1 }
  }

  expect count > 200
}

test "of the rows that jump the wrong way, the first is blamed, with its own jump" (seed: u32) {
  var rng = random.new(seed)
  rows = List.filled_by(2 + rng.below(9), i => (whole(i), whole(rng.below(9))))
  (rises, peak) = (rng.below(2) == 0, whole(rng.below(9)))

  // One step of x crosses every row, from either end, and the score is highest at the peak.
  x: Sample = :signal(0)
  input: Sample =
    :apply("*", :number(whole(10)), if rises { x } else { :apply("-", :number(one), x) })
  model = Model {
    axes: [Axis { name: "x", low: zero, high: one, is_whole: true, direction: 1 }],
    tables: [samples.Table { is_curve: false, rows }],
    lets: [],
    score: :negate(:power(:apply("-", :lookup(0, input), :number(peak)), 2)),
  }

  (trial, pages): (Trial, List<Page>) = (Trial { model, text: "" }, [[zero], [one]])
  if not trial.is_reversed(0, pages) { return }
  section = trial.report_on(0, pages)
  for i in 1..rows.size {
    (from, to) = if rises { (rows[i - 1].1, rows[i].1) } else { (rows[i].1, rows[i - 1].1) }
    if from.minus(peak).power(2).is_below(to.minus(peak).power(2)) {
      column = trial.model.source().lines()[1].find_bytes("({i}, ") else panic("it's written")
      expect section.lines[3]
        == "f:2:{column + 1}: crossing this threshold takes its branch from {from} to {to}"
      return
    }
  }

  panic("some row lowers the score")
}
