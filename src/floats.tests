// Checks the printed report on random formulas that have logarithms, roots and exponentials,
// against the floating point of shapes.tests.
import random
import ./budget { Budget }
import ./fraction { Fraction }
import ./printed { Section, analyzed, halves, read_number }
import ./samples { pick }
import ./shapes { Shape, names, random_shape }

const tolerance = 0.000001

fn float_of(value: Fraction) -> F64 {
  value.top().divide_to_float(value.bottom()) else F64.infinity() * F64(value.sign())
}

fn page_in(line: Str) -> List<F64> {
  halves(line, ": ").1.split_text(", ").map(pair => float_of(read_number(halves(pair, " = ").1)))
}

// Reads "1/3" or "1.442..1.443".
fn ends_of(text: Str) -> (Fraction, Fraction) {
  (low, high) = text.cut_text("..")
  (read_number(low), read_number(high else low))
}

// Both signals are increasing.
type Trial { shape: Shape, grids: List<List<F64>>, text: Text }

fn Trial.demand(self, is_true: Bool, what: Str, page: [F64] = []) {
  if not is_true {
    panic("expected {what} at {page} in\n{@shape.source()}\n{@text}")
  }
}

// Returns none if it's too close to call.
fn Trial.score_of(self, page: [F64]) -> F64? {
  found = @shape.at(page) catch trouble {
    @demand(trouble == :too_close, "a score", page)
    return none
  }

  found.value
}

fn Trial.check_direction(self, signal: Size) {
  for other in @grids[1 - signal] {
    var highest = -F64.infinity()
    for value in @grids[signal] {
      page = if signal == 0 { [value, other] } else { [other, value] }
      score = @score_of(page) else continue
      @demand(score >= highest - tolerance, "no reversal", page)
      highest = max(highest, score)
    }
  }
}

// The printed scores are in the wrong order, and each is that of its page. If they're rounded,
// each is one number, within half of its last place.
fn Trial.check_scores(self, section: Section, places: Size? = none) {
  (of_a, of_b) = halves(halves(section.lines[2], "A = ").1, ", B = ")
  @demand(ends_of(of_b).1.is_below(ends_of(of_a).0), "the wrong order")
  slack = tolerance + (places.map(each => 0.5 / 10.0.powi(each)) else 0.0)
  for i, (low, high) in [ends_of(of_a), ends_of(of_b)] {
    page = page_in(section.lines[i])
    score = @score_of(page) else continue
    @demand(places is none or low == high, "one number", page)
    @demand(float_of(low) - slack <= score <= float_of(high) + slack, "its score", page)
  }
}

// The rounded pages are ranked the wrong way too, and the rounded scores are theirs.
fn Trial.check_rounding(self, rounded: Section, places: Size) {
  @check_scores(rounded, places)
  (a, b) = (page_in(rounded.lines[0]), page_in(rounded.lines[1]))
  if @score_of(a) is some(from) and @score_of(b) is some(to) {
    @demand(to < from + tolerance, "pages in the wrong order", b)
  }
}

fn Trial.check_missing_value(self, section: Section) {
  page = page_in(section.lines[0])
  _ = @shape.at(page) catch _ { return }
  @demand(false, "no value", page)
}

// Returns the first word of each verdict, or none of them if the score is in doubt.
fn check_formula(seed: Int, effort: Int, budget: Budget? = none) -> List<Text> {
  var rng = random.new(seed), declarations = "", grids = List<List<F64>>()
  for name in names[..2] {
    (low, width, is_whole) =
      (pick(edit rng, [0, 0, 0, 1, -1]), pick(edit rng, [1, 2, 4, 9]), rng.below(3) == 0)
    kind = if is_whole { "whole " } else { "" }
    declarations.add("signal {name}: {kind}{low} to {low + width}, increasing\n")
    parts = if is_whole { 1 } else { 4 }
    grids.push(List.filled_by(Size(width * parts + 1), i => F64(low) + F64(i) / F64(parts)))
  }

  shape = random_shape(edit rng, 2 + rng.below(2))
  file = analyzed("{declarations}score = {shape.source()}", effort, budget)
  (text, places) = (file.report(:usual), Size(seed % 6))
  rounded = printed.read_report(file.report(:usual, places)).sections
  (trial, sections) = (Trial { shape, grids, text }, printed.read_report(text).sections)
  is_in_doubt = sections[0].name == "score"
  for i, section in sections {
    trial.demand(section.verdict == "NOT increasing" or rounded[i] == section, "no rounding")
    match section.verdict {
      "HAS NO VALUE" | "DIVIDES BY ZERO" => trial.check_missing_value(section)
      "NOT increasing" => {
        trial.check_scores(section)
        trial.check_rounding(rounded[i], places)
      }
      "proved increasing" => {
        trial.demand(not is_in_doubt, "no proof while the score is in doubt")
        trial.check_direction(if section.name == "x" { 0 } else { 1 })
      }
      else => trial.demand(section.verdict.starts_with("UNDECIDED"), "a known verdict")
    }
  }

  if is_in_doubt { [] } else { sections.map(section => halves(section.verdict, " ").0) }
}

test "floating point contradicts nothing in a report, and nearly every signal is decided" {
  set_time_limit(480s)
  verdicts = List.filled_by(600, seed => check_formula(seed, effort: 40)).join([])
  [proved, reversed, undecided] = ["proved", "NOT", "UNDECIDED"].map(
    word => verdicts.count(each => each == word)
  ) else panic("there are three")
  expect proved > 400 and reversed > 100 and undecided * 50 < proved + reversed
}

test "floating point contradicts nothing in a report, wherever the work runs out" {
  set_time_limit(120s)
  verdicts = List.filled_by(300, seed => {
    steps = seed * seed * 10
    check_formula(1000 + seed, 40, Budget { plain: steps, layered: steps, small: steps })
  })

  expect verdicts.join([]).has("proved") and verdicts.join([]).has("UNDECIDED")
}

test "floating point contradicts nothing in a report on a formula that's taken in layers" {
  set_time_limit(240s)
  budget = Budget { plain: 0, layered: 100_000_000 }
  verdicts = List.filled_by(200, seed => check_formula(2000 + seed, 40, budget)).join([])
  expect verdicts.count(each => each == "proved") > 80
}
