// Checks all that the printed report says of a random formula, against a search of its pages.
import random
import /src/budget { Budget }
import /src/formula { Page }
import /src/fraction { Fraction, one, whole, zero }
import /src/parser
import /src/printed { Bound, Printed, Section, analyzed, read_bound, read_page }
import /src/probes { grid, moved }
import /src/samples { Model, Threshold, pick, ratio }
import ./blame { check_blame }
import ./trial { Trial }

// How fast the score changes from one page to another, or none if either has no score.
fn Trial.rate(self, signal: Size, from: Page, to: Page) -> Fraction? {
  rise = (try @model.score_of(to)).minus(try @model.score_of(from))
  rise.over(to[signal].minus(from[signal]))
}

// The score never moves the wrong way along a line.
fn Trial.check_direction(self, signal: Size, bounds: [Bound], line: [Page]) {
  scores = line.map(page => @score_of(page))
  has_jumps = bounds.any(bound => bound.subject.starts_with("the jump"))
  for i in 1..line.size {
    rate = scores[i].minus(scores[i - 1]).over(line[i][signal].minus(line[i - 1][signal]))
    @demand(rate.sign() != -@model.axes[signal].direction, "no reversal", line[i])
    if has_jumps { continue }
    @demand(bounds.any(bound => not rate.is_below(bound.low else rate)), "a lower bound", line[i])
    @demand(bounds.any(bound => not (bound.high else rate).is_below(rate)), "a top bound", line[i])
  }
}

// Every bound on the slope or the step holds just after this page, if its `where` does. Returns
// false if none of them applies.
fn Trial.check_rates(self, signal: Size, bounds: [Bound], page: Page) -> Bool {
  // Between two pages, the score's rate is its slope at some point, so this needs no tolerance.
  hair = ratio(1, 1_000_000_007)
  (near, far, next) = (
    moved(page, signal, page[signal].plus(hair)),
    moved(page, signal, page[signal].plus(hair).plus(hair)),
    moved(page, signal, page[signal].plus(one)),
  )

  is_smooth = @model.visit(near).path == @model.visit(far).path
  (slope, step) = (@rate(signal, near, far), @rate(signal, page, next))
  var is_covered = false
  for bound in bounds {
    (rate, ends) = match bound.subject {
      "the slope" => (if is_smooth { slope } else { none }, [near, far])
      "the change for a step of 1" => (step, [page, page])
      else => continue
    }

    if not bound.may_apply(ends[0]) { continue }
    is_covered = true
    if rate is some(value) and bound.surely_applies(ends[1]) {
      @demand(bound.covers(value), "a bound on {bound.subject} that covers {value}", page)
    }
  }

  is_covered
}

// The bounds on a jump at a threshold on this page: all of those that surely apply, or else any one
// that may. Returns none if the report has none.
fn jump_bounds(bounds: [Bound], threshold: Threshold, page: Page) -> Bound? {
  own = bounds.filter(each => each.subject == "the jump at {threshold.text}")
  sure = own.filter(each => each.surely_applies(page))
  candidates = if sure.is_empty() { own.filter(each => each.may_apply(page)) } else { sure }
  var all = copy try candidates.first()
  for each in candidates {
    all = if sure.is_empty() { all.either(each) } else { all.both(each) }
  }

  all
}

// The score may jump on reaching a page, and on leaving it. Each jump is the sum of one for each
// threshold that the signal moves on or off there, which is zero or else within its bounds.
fn Trial.check_jumps(self, signal: Size, bounds: [Bound], thresholds: [Threshold], page: Page) {
  axis = @model.axes[signal]
  score = @model.score_of(page) else return
  hair = ratio(1, 10).power(60)
  var jumps = List<Fraction>(), met = List<(Threshold, Int)>()
  for way in [-1, 1] {
    beside = moved(page, signal, page[signal].plus(hair.times(whole(way))))
    if beside[signal].is_below(axis.low) or axis.high.is_below(beside[signal]) { continue }
    limit = @model.limit(@model.score, page, beside) else continue
    jump = limit.minus(score).times(whole(way))

    var total: Bound? = none
    for threshold in thresholds {
      if @model.limit(threshold.gap, page, beside) != zero { continue }
      side = @model.limit(threshold.gap, beside, beside)?.sign() else continue
      if side == 0 { continue }
      met.push((threshold, side))
      share = jump_bounds(bounds, threshold, page) else continue
      total = total.map(others => others.either(share).either(others.plus(share))) else share
    }

    is_covered = jump.is_zero() or total?.covers(jump) == true
    @demand(is_covered, "a bound that covers a jump of {jump}", page)
    jumps.push(jump)
  }

  // If the signal goes right through one threshold alone, a bound that leaves zero out is a
  // promise.
  if met is [(threshold, before), (same, after)] and same == threshold and before == -after {
    bound = jump_bounds(bounds, threshold, page) else return
    is_shared = thresholds.count(each => each.text == threshold.text) > 1
    @demand(is_shared or jumps.any(jump => bound.covers(jump)), "a jump within its bounds", page)
  }
}

fn Trial.check_proof(self, signal: Size, section: Section, lines: [List<Page>]) {
  axis = @model.axes[signal]
  @demand((section.lines == ["it has only one value"]) == (axis.low == axis.high), "one value")
  if axis.low == axis.high { return }
  bounds = section.lines.map(line => read_bound(@model, line))
  for bound in bounds {
    end = if axis.direction > 0 { bound.low } else { bound.high }
    @demand(end is some(value) and value.sign() != -axis.direction, "bounds of the right sign")
    alike = bounds.count(each => each.subject == bound.subject and each.conditions.is_empty())
    @demand(alike <= 1, "{bound.subject} to name one thing")
  }

  thresholds = @model.thresholds()
  has_slopes = bounds.any(bound => bound.subject == "the slope")
  for line in lines {
    @check_direction(signal, bounds, line)
    for page in line[..line.size - 1] {
      @demand(@check_rates(signal, bounds, page), "a bound for every page", page)
    }

    if not has_slopes { continue }
    for page in probes.edges(@model, line) { @check_jumps(signal, bounds, thresholds, page) }
  }
}

fn Trial.check_counterexample(self, signal: Size, section: Section) {
  (pages, scores) = @check_pages(signal, section)
  @demand(scores == pages.map(page => @score_of(page)), "their scores")
  _ = check_blame(self, signal, section, pages)
}

// A doubt points into the formula, and what it does say is true.
fn Trial.check_doubt(self, signal: Size, section: Section, lines: [List<Page>]) {
  @demand(section.lines.any(line => line.starts_with("f:")), "a place")
  known = section.lines[0].strip_prefix("all that's known is that ") else return
  thresholds = @model.thresholds()
  bounds = [read_bound(@model, known)]
    + thresholds.map(each => read_bound(@model, "the jump at {each.text} is unbounded"))
  for line in lines {
    for page in line[..line.size - 1] { _ = @check_rates(signal, bounds, page) }
    for page in probes.edges(@model, line) { @check_jumps(signal, bounds, thresholds, page) }
  }
}

// Each signal that has a direction has one section, and the summary counts them.
fn Trial.check_report(self, edit rng: random.Rng) -> Tally {
  var Printed { sections, summary } = printed.read_report(@text)
  var tally = Tally { has_hazard: sections.first()?.name == "score" }
  if tally.has_hazard {
    hazard = sections.remove(0)
    if hazard.verdict == "DIVIDES BY ZERO" {
      page = read_page(@model, hazard.lines[0], "page")
      @check_is_allowed(page)
      @demand(@model.score_of(page) is none, "a division by zero", page)
    }
  }

  for signal, axis in @model.axes {
    lines = probes.lines(edit rng, @model, signal)
    if not tally.has_hazard {
      for page in lines.join([]) { _ = @score_of(page) }
    }

    if axis.direction == 0 { continue }
    @demand(sections.first()?.name == axis.name, "a verdict on {axis.name}")
    section = sections.remove(0)
    direction = if axis.direction > 0 { "increasing" } else { "decreasing" }
    if section.verdict == "proved {direction}" {
      @demand(not tally.has_hazard, "no proof while a division is in doubt")
      @check_proof(signal, section, lines)
      tally.proved += 1
    } else if section.verdict == "NOT {direction}" {
      @check_counterexample(signal, section)
      tally.reversed += 1
    } else {
      @demand(section.verdict == "UNDECIDED whether {direction}", "a known verdict")
      @check_doubt(signal, section, lines)
      tally.undecided += 1
    }
  }

  @demand(sections.is_empty(), "no other verdicts")
  expect summary == "{tally.proved} proved, {tally.reversed} reversed, {tally.undecided} undecided"
  tally
}

data Tally { has_hazard: Bool, proved: Int = 0, reversed: Int = 0, undecided: Int = 0 }

fn check_formula(seed: Int, effort: Int = 40, budget: Budget? = none) -> Tally {
  var rng = random.new(seed)
  check_model(edit rng, samples.random_model(edit rng), effort, budget)
}

fn check_model(
  edit rng: random.Rng,
  take model: Model,
  effort: Int,
  budget: Budget? = none,
) -> Tally {
  text = analyzed(model.source(), effort, budget).report(:full)
  Trial { model, text }.check_report(edit rng)
}

test "a formula is read as the model reads it" (seed: u32) {
  var rng = random.new(seed)
  model = samples.random_model(edit rng)
  parsed = parser.parse(model.source())
  grids = model.axes.map(axis => grid(axis))
  for _ in 0..20 {
    page = grids.map(values => pick(edit rng, values))
    expect parsed.score_of(page)
      == if model.score_of(page) is some(score) { :exact(score) } else { :undefined }
  }
}

test "nothing in a report is contradicted by a page" (seed: u32) {
  set_time_limit(120s)
  _ = check_formula(seed)
}

test "no page contradicts a report when the effort runs out" (seed: u32) {
  set_time_limit(120s)
  _ = check_formula(seed, effort: 1)
}

test "no page contradicts a report, wherever the work runs out" (seed: u32, size: u8) {
  set_time_limit(120s)
  steps = Int(size) * size * size / 16
  _ = check_formula(seed, budget: Budget { plain: steps, layered: steps, small: steps })
}

// A formula is only taken in layers if it's hard, so this leaves no work for the plain way.
test "no page contradicts a report on a formula that's taken in layers" {
  set_time_limit(480s)
  budget = Budget { plain: 0, layered: 1_000_000_000 }
  tallies = List.filled_by(300, seed => check_formula(1000 + seed, budget: budget))
  expect tallies.sum(each => each.proved) > 150 and tallies.sum(each => each.reversed) > 50
}

test "two thresholds that meet never hide a drop, however they're crossed" {
  set_time_limit(480s)
  var rng = random.new(0)
  tallies = List.filled_by(300, _ => check_model(edit rng, samples.random_junction(edit rng), 40))
  expect tallies.sum(each => each.proved) > 30 and tallies.sum(each => each.reversed) > 100
}

test "tables that look alike aren't confused" {
  set_time_limit(120s)
  var rng = random.new(0)
  tallies = List.filled_by(60, _ => check_model(edit rng, samples.random_lookalikes(edit rng), 40))
  expect tallies.sum(each => each.proved) > 30
}

// An analyzer that always gave up would pass the tests above.
test "nearly every formula that has a score is decided" {
  set_time_limit(480s)
  tallies = List.filled_by(500, seed => check_formula(seed)).filter(each => not each.has_hazard)
  (proved, reversed) = (tallies.sum(each => each.proved), tallies.sum(each => each.reversed))
  expect proved > 400 and reversed > 150
  expect tallies.sum(each => each.undecided) * 100 < proved + reversed
}
