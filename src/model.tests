// Compares the analysis of random formulas with a search of a grid of pages. The formulas have
// their own type and evaluator here, and only share the fractions with the program.
import random
import ./analysis { Finding, Outcome }
import ./fraction { Fraction, whole }
import ./parser
import ./report

type Sample =
  | x
  | y
  | number(Int)
  | apply(Text, Sample, Sample)
  | cube(Sample)
  | square(Sample)
  | peak(Sample)
  | tier(Sample)
  | choose(Check, Sample, Sample)

type Check = compare(Text, Sample, Sample) | both(Check, Check) | either(Check, Check)

// Few and small numbers make thresholds coincide, and rising operators make proofs common.
const operators: List<Text> = ["+", "+", "+", "*", "*", "-", "/", "min", "max"]
const relations: List<Text> = ["<", "<=", ">", ">=", ">", ">=", "==", "!="]

fn random_sample(edit rng: random.Rng, depth: Int) -> Sample {
  match if depth <= 0 { rng.below(5) } else { rng.below(22) } {
    0 | 1 => :x
    2 => :y
    3 | 4 => :number(rng.below(4))
    5 => :cube(random_sample(edit rng, depth - 2))
    6 => :square(random_sample(edit rng, depth - 2))
    7 => :peak(random_sample(edit rng, depth - 1))
    8 => :tier(random_sample(edit rng, depth - 1))
    9..=11 => :choose(
      random_check(edit rng, depth - 1),
      random_sample(edit rng, depth - 1),
      random_sample(edit rng, depth - 1),
    )
    12 | 13 => {
      base = random_sample(edit rng, depth - 1)
      :choose(
        random_check(edit rng, depth - 1),
        :apply("+", base, random_sample(edit rng, depth - 2)),
        base,
      )
    }
    else => :apply(
      operators[rng.below(operators.size)],
      random_sample(edit rng, depth - 1),
      random_sample(edit rng, depth - 1),
    )
  }
}

fn random_check(edit rng: random.Rng, depth: Int) -> Check {
  match if depth <= 0 { 2 } else { rng.below(8) } {
    0 => :both(random_check(edit rng, depth - 1), random_check(edit rng, depth - 1))
    1 => :either(random_check(edit rng, depth - 1), random_check(edit rng, depth - 1))
    else => :compare(
      relations[rng.below(relations.size)],
      random_sample(edit rng, depth),
      random_sample(edit rng, 0),
    )
  }
}

fn Sample.source(self) -> Text {
  match self {
    :x => "x"
    :y => "y"
    :number(n) => "{n}"
    :apply(name, a, b) if name is "min" | "max" => "{name}({a.source()}, {b.source()})"
    :apply(name, a, b) => "({a.source()} {name} {b.source()})"
    :cube(a) => "({a.source()}^3)"
    :square(a) => "({a.source()}^2)"
    :peak(a) => "peak({a.source()})"
    :tier(a) => "tier({a.source()})"
    :choose(check, a, b) => "(if {check.source()} then {a.source()} else {b.source()})"
  }
}

fn Check.source(self) -> Text {
  match self {
    :compare(symbol, a, b) => "{a.source()} {symbol} {b.source()}"
    :both(a, b) => "({a.source()} and {b.source()})"
    :either(a, b) => "({a.source()} or {b.source()})"
  }
}

const tables = "curve peak = (0, 0), (2, 4), (5, 1) steps tier = (0, 0), (1, 1), (2, 3)"

fn Sample.at(self, x: Fraction, y: Fraction) -> Fraction? {
  match self {
    :x => x
    :y => y
    :number(n) => whole(n)
    :apply(name, left, right) => {
      (a, b) = (try left.at(x, y), try right.at(x, y))
      match name {
        "+" => a.plus(b)
        "-" => a.minus(b)
        "*" => a.times(b)
        "/" => if b.is_zero() { none } else { a.over(b) }
        "min" => a.min(b)
        else => a.max(b)
      }
    }
    :cube(a) => (try a.at(x, y)).power(3)
    :square(a) => (try a.at(x, y)).power(2)
    :peak(a) => {
      input = (try a.at(x, y)).max(whole(0)).min(whole(5))
      input.times(whole(2)).min(whole(6).minus(input))
    }
    :tier(a) => {
      input = try a.at(x, y)
      whole(if input.is_below(whole(1)) { 0 } else if input.is_below(whole(2)) { 1 } else { 3 })
    }
    :choose(check, a, b) => if try check.at(x, y) { a.at(x, y) } else { b.at(x, y) }
  }
}

fn Check.at(self, x: Fraction, y: Fraction) -> Bool? {
  match self {
    :compare(symbol, a, b) => {
      sign = (try a.at(x, y)).minus(try b.at(x, y)).sign()
      match symbol {
        "<" => sign < 0
        "<=" => sign <= 0
        ">" => sign > 0
        ">=" => sign >= 0
        "==" => sign == 0
        else => sign != 0
      }
    }
    :both(a, b) => if try a.at(x, y) { b.at(x, y) } else { false }
    :either(a, b) => if try a.at(x, y) { true } else { b.at(x, y) }
  }
}

data Axis { low: Int, high: Int, is_whole: Bool, is_increasing: Bool }

fn random_axis(edit rng: random.Rng) -> Axis {
  low = [0, 0, 1, -1][rng.below(4)]
  Axis { low, high: 3, is_whole: rng.below(4) == 0, is_increasing: rng.below(4) != 0 }
}

fn Axis.source(self) -> Text {
  "{if @is_whole { "whole " } else { "" }}{@low} to {@high}, {if @is_increasing { "increasing" } else { "decreasing" }}"
}

// Each quarter, and a value just to either side of each whole number.
fn Axis.grid(self) -> List<Fraction> {
  var values = List<Fraction>()
  for n in 400 * @low..=400 * @high {
    if n % 400 == 0 or (not @is_whole and (n % 100 == 0 or n.floor_mod(400) is 1 | 399)) {
      values.push(whole(n).over(whole(400)))
    }
  }

  values
}

// Returns true if the score never moves the wrong way along a line of the grid, and its slope is
// within the proof's bounds.
fn proof_holds(sample: Sample, axes: [Axis], signal: Size, findings: [Finding]) -> Bool {
  (moving, others) = (axes[signal].grid(), axes[1 - signal].grid())
  for other in others {
    scores = moving.filter_map(value => if signal == 0 {
      sample.at(value, other)
    } else {
      sample.at(other, value)
    })

    if scores.size != moving.size { return false }
    for i in 1..moving.size {
      slope = scores[i].minus(scores[i - 1]).over(moving[i].minus(moving[i - 1]))
      if slope.sign() == (if axes[signal].is_increasing { -1 } else { 1 }) { return false }
      if findings.any(finding => finding.measure is :jump(_)) { continue }
      if findings.all(finding => slope.is_below(finding.range.low else slope)) { return false }
      if findings.all(finding => (finding.range.high else slope).is_below(slope)) { return false }
    }
  }

  true
}

fn agrees(sample: Sample, axes: [Axis], outcome: Outcome) -> Bool {
  match outcome.verdict {
    :proved(findings) => proof_holds(sample, axes, outcome.signal, findings)
    :reversed(found) =>
      [found.lower, found.higher].all(each => sample.at(each.page[0], each.page[1]) == each.score)
    :undecided(_) => true
  }
}

// Checks one random formula, and returns its verdicts.
fn check_formula(seed: Int) -> analysis.Analysis {
  var rng = random.new(seed)
  axes = [random_axis(edit rng), random_axis(edit rng)]
  sample = random_sample(edit rng, 2 + rng.below(3))
  text = "signal x: {axes[0].source()}\nsignal y: {axes[1].source()}\n{tables}\nscore = {sample.source()}"
  parsed = parser.parse(text)
  found = analysis.analyze(parsed, effort: 40)
  expect found.outcomes.size == 2
  if not found.outcomes.all(outcome => agrees(sample, axes, outcome)) {
    panic("a wrong verdict on {text}")
  }

  if found.hazard is some(:by_zero(_, page)) { expect sample.at(page[0], page[1]) is none }
  _ = report.render(report.Source { name: "f", text }, parsed, found, is_full: true)
  found
}

test "no verdict is contradicted by the grid" (seed: u32) {
  set_time_limit(120s)
  _ = check_formula(seed)
}

// An analyzer that always gave up would pass the test above.
test "nearly every formula that has a score is decided" {
  set_time_limit(120s)
  var proved = 0, reversed = 0, undecided = 0
  for seed in 0..400 {
    found = check_formula(seed)
    if found.hazard is not none { continue }
    for outcome in found.outcomes {
      match outcome.verdict {
        :proved(_) => proved += 1
        :reversed(_) => reversed += 1
        :undecided(_) => undecided += 1
      }
    }
  }

  expect proved > 400 and reversed > 150 and undecided * 100 < proved + reversed
}
