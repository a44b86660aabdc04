// Checks the printed report on random formulas that have logarithms, roots and exponentials,
// against floating point. That shares no arithmetic with the program, and passes over any close
// call.
import random
import ./budget { Budget }
import ./fraction { Fraction }
import ./functions { Function }
import ./lowering { Lowered }
import ./parser
import ./printed { Section, analyzed, halves, read_number }
import ./region { Region, signs_of }
import ./samples { pick }
import ./slopes { slopes_of }
import ./wording

type Shape =
  | signal(Size)
  | number(F64)
  | apply(Text, Shape, Shape)
  | call(Text, Shape)  // A function's name, or an exponent.
  | choose(left: Shape, Text, right: Shape, yes: Shape, no: Shape)

const names: List<Text> = ["x", "y", "z"]

fn random_shape(edit rng: random.Rng, depth: Int) -> Shape {
  if depth <= 0 or rng.below(8) == 0 {
    return if rng.below(3) == 0 {
      :number(pick(edit rng, [0.0, 0.5, 1.0, 2.0, 4.0, 10.0]))
    } else {
      :signal(rng.below(2))
    }
  }

  (a, b) = (random_shape(edit rng, depth - 1), random_shape(edit rng, depth - 1))
  (logarithm, root) = (pick(edit rng, ["ln", "log10"]), pick(edit rng, ["sqrt", "0.8", "1.5"]))
  symbol = pick(edit rng, ["<", "<=", ">", ">="])
  match rng.below(16) {
    0 => :call("exp", a)
    1 => :call("exp", :apply("-", :number(0.0), a))
    2 | 3 => :call(logarithm, :apply("+", :number(1.0), a))
    4 => :choose(a, ">", :number(0.0), :call(logarithm, a), b)
    5 | 6 => :call(root, a)
    7 => :call(root, :apply("max", a, :number(0.0)))
    8 => :choose(a, symbol, random_shape(edit rng, 0), :apply("+", a, b), b)
    // These branches meet.
    9 => :choose(a, symbol, b, :call(root, a), :call(root, b))
    else => :apply(pick(edit rng, ["+", "+", "*", "*", "-", "/", "min"]), a, b)
  }
}

fn Shape.source(self) -> Text {
  match self {
    :signal(index) => names[index]
    :number(value) => "{value}"
    :apply(name, a, b) if name is "min" | "max" => "{name}({a.source()}, {b.source()})"
    :apply(symbol, a, b) => "({a.source()} {symbol} {b.source()})"
    :call(name, a) if name[0].is_letter() => "{name}({a.source()})"
    :call(exponent, a) => "({a.source()}^{exponent})"
    :choose(left, symbol, right, yes, no) =>
      "(if {left.source()} {symbol} {right.source()} then {yes.source()} else {no.source()})"
  }
}

data Float { value: F64, is_exact: Bool }
type Trouble = no_value | too_close

fn Float.side(self, other: Float) -> Int {
  gap = @value - other.value
  if gap.abs() < 0.0001 and not (@is_exact and other.is_exact) { fail Trouble.too_close }
  if gap < 0.0 { -1 } else if gap > 0.0 { 1 } else { 0 }
}

fn exact(value: F64) -> Float { Float { value, is_exact: true } }

fn Shape.at(self, page: [F64]) -> Float fails Trouble {
  found = match self {
    :signal(index) => Float {
      value: page[index],
      is_exact: (4.0 * page[index]).round() == 4.0 * page[index],
    }
    :number(value) => exact(value)
    :apply(symbol, a, b) => applied(symbol, a.at(page), b.at(page))
    :call(name, a) => called(name, a.at(page))
    :choose(left, symbol, right, yes, no) => {
      side = left.at(page).side(right.at(page))
      holds = if side == 0 { symbol.ends_with("=") } else { symbol.starts_with("<") == (side < 0) }
      if holds { yes.at(page) } else { no.at(page) }
    }
  }

  // A large number would hide a small one's digits.
  if found.value.abs() > 10_000.0 { fail Trouble.too_close }
  found
}

fn applied(symbol: Str, a: Float, b: Float) -> Float {
  if symbol == "/" and b.side(exact(0.0)) == 0 { fail Trouble.no_value }
  value = match symbol {
    "+" => a.value + b.value
    "-" => a.value - b.value
    "*" => a.value * b.value
    "/" => a.value / b.value
    "min" => min(a.value, b.value)
    else => max(a.value, b.value)
  }

  Float { value, is_exact: a.is_exact and b.is_exact and symbol != "/" }
}

fn called(name: Str, input: Float) -> Float {
  if name == "exp" { return Float { value: input.value.exp(), is_exact: false } }
  side = input.side(exact(0.0))
  if side < 0 or (side == 0 and name is "ln" | "log10") { fail Trouble.no_value }
  value = match name {
    "ln" => input.value.ln()
    "log10" => input.value.log10()
    "sqrt" => input.value.sqrt()
    else => input.value.pow(name.to_float() else panic("it's an exponent"))
  }

  Float { value, is_exact: side == 0 }
}

const tolerance = 0.000001

fn float_of(value: Fraction) -> F64 {
  value.top().divide_to_float(value.bottom()) else F64.infinity() * F64(value.sign())
}

fn page_in(line: Str) -> List<F64> {
  halves(line, ": ").1.split_text(", ").map(pair => float_of(read_number(halves(pair, " = ").1)))
}

// Reads "1/3" or "1.442..1.443".
fn ends_of(text: Str) -> (Fraction, Fraction) {
  (low, high) = text.cut_text("..")
  (read_number(low), read_number(high else low))
}

// Both signals are increasing.
type Trial { shape: Shape, grids: List<List<F64>>, text: Text }

fn Trial.demand(self, is_true: Bool, what: Str, page: [F64] = []) {
  if not is_true {
    panic("expected {what} at {page} in\n{@shape.source()}\n{@text}")
  }
}

// Returns none if it's too close to call.
fn Trial.score_of(self, page: [F64]) -> F64? {
  found = @shape.at(page) catch trouble {
    @demand(trouble == :too_close, "a score", page)
    return none
  }

  found.value
}

fn Trial.check_direction(self, signal: Size) {
  for other in @grids[1 - signal] {
    var highest = -F64.infinity()
    for value in @grids[signal] {
      page = if signal == 0 { [value, other] } else { [other, value] }
      score = @score_of(page) else continue
      @demand(score >= highest - tolerance, "no reversal", page)
      highest = max(highest, score)
    }
  }
}

// The printed scores are in the wrong order, and each is that of its page. If they're rounded,
// each is one number, within half of its last place.
fn Trial.check_scores(self, section: Section, places: Size? = none) {
  (of_a, of_b) = halves(halves(section.lines[2], "A = ").1, ", B = ")
  @demand(ends_of(of_b).1.is_below(ends_of(of_a).0), "the wrong order")
  slack = tolerance + (places.map(each => 0.5 / 10.0.powi(each)) else 0.0)
  for i, (low, high) in [ends_of(of_a), ends_of(of_b)] {
    page = page_in(section.lines[i])
    score = @score_of(page) else continue
    @demand(places is none or low == high, "one number", page)
    @demand(float_of(low) - slack <= score <= float_of(high) + slack, "its score", page)
  }
}

// The rounded pages are ranked the wrong way too, and the rounded scores are theirs.
fn Trial.check_rounding(self, rounded: Section, places: Size) {
  @check_scores(rounded, places)
  (a, b) = (page_in(rounded.lines[0]), page_in(rounded.lines[1]))
  if @score_of(a) is some(from) and @score_of(b) is some(to) {
    @demand(to < from + tolerance, "pages in the wrong order", b)
  }
}

fn Trial.check_missing_value(self, section: Section) {
  page = page_in(section.lines[0])
  _ = @shape.at(page) catch _ { return }
  @demand(false, "no value", page)
}

// Returns the first word of each verdict, or none of them if the score is in doubt.
fn check_formula(seed: Int, effort: Int, budget: Budget? = none) -> List<Text> {
  var rng = random.new(seed), declarations = "", grids = List<List<F64>>()
  for name in names[..2] {
    (low, width, is_whole) =
      (pick(edit rng, [0, 0, 0, 1, -1]), pick(edit rng, [1, 2, 4, 9]), rng.below(3) == 0)
    kind = if is_whole { "whole " } else { "" }
    declarations.add("signal {name}: {kind}{low} to {low + width}, increasing\n")
    parts = if is_whole { 1 } else { 4 }
    grids.push(List.filled_by(Size(width * parts + 1), i => F64(low) + F64(i) / F64(parts)))
  }

  shape = random_shape(edit rng, 2 + rng.below(2))
  file = analyzed("{declarations}score = {shape.source()}", effort, budget)
  (text, places) = (file.report(:usual), Size(seed % 6))
  rounded = printed.read_report(file.report(:usual, places)).sections
  (trial, sections) = (Trial { shape, grids, text }, printed.read_report(text).sections)
  is_in_doubt = sections[0].name == "score"
  for i, section in sections {
    trial.demand(section.verdict == "NOT increasing" or rounded[i] == section, "no rounding")
    match section.verdict {
      "HAS NO VALUE" | "DIVIDES BY ZERO" => trial.check_missing_value(section)
      "NOT increasing" => {
        trial.check_scores(section)
        trial.check_rounding(rounded[i], places)
      }
      "proved increasing" => {
        trial.demand(not is_in_doubt, "no proof while the score is in doubt")
        trial.check_direction(if section.name == "x" { 0 } else { 1 })
      }
      else => trial.demand(section.verdict.starts_with("UNDECIDED"), "a known verdict")
    }
  }

  if is_in_doubt { [] } else { sections.map(section => halves(section.verdict, " ").0) }
}

test "floating point contradicts nothing in a report, and nearly every signal is decided" {
  set_time_limit(480s)
  verdicts = List.filled_by(600, seed => check_formula(seed, effort: 40)).join([])
  [proved, reversed, undecided] = ["proved", "NOT", "UNDECIDED"].map(
    word => verdicts.count(each => each == word)
  ) else panic("there are three")
  expect proved > 400 and reversed > 100 and undecided * 50 < proved + reversed
}

test "floating point contradicts nothing in a report, wherever the work runs out" {
  set_time_limit(120s)
  verdicts = List.filled_by(300, seed => {
    steps = seed * seed * 10
    check_formula(1000 + seed, 40, Budget { plain: steps, layered: steps, small: steps })
  })

  expect verdicts.join([]).has("proved") and verdicts.join([]).has("UNDECIDED")
}

test "floating point contradicts nothing in a report on a formula that's taken in layers" {
  set_time_limit(240s)
  budget = Budget { plain: 0, layered: 100_000_000 }
  verdicts = List.filled_by(200, seed => check_formula(2000 + seed, 40, budget)).join([])
  expect verdicts.count(each => each == "proved") > 80
}

// Decays, sigmoids, ratios and caps, as rankers combine them.
fn random_ranker(edit rng: random.Rng, depth: Int) -> Shape {
  if depth > 0 {
    (a, b) = (random_ranker(edit rng, depth - 1), random_ranker(edit rng, rng.below(depth)))
    return :apply(pick(edit rng, ["*", "*", "+", "min", "max"]), a, b)
  }

  (x, other): (Shape, Shape) = (:signal(rng.below(3)), :signal(rng.below(3)))
  (zero, one): (Shape, Shape) = (:number(0.0), :number(1.0))
  scaled: Shape = :apply("/", x, :number(pick(edit rng, [0.1, 2.0, 7.0, 30.0])))
  ratio = share(:apply("+", x, one), :apply("+", other, one))
  match rng.below(6) {
    0 | 1 => :call("exp", :apply("-", zero, :apply("*", scaled, scaled)))
    2 => share(:call("exp", scaled), one)
    3 => share(:apply("*", scaled, scaled), one)
    4 => ratio
    else => :choose(ratio, ">", :number(pick(edit rng, [0.3, 0.5, 0.8])), one, zero)
  }
}

fn share(part: Shape, rest: Shape) -> Shape { :apply("/", part, :apply("+", part, rest)) }

// Whether some pages whose values are at most 100 show a large drop.
fn Shape.plainly_falls(self, edit rng: random.Rng, signal: Size) -> Bool {
  for _ in 0..300 {
    var page = List.filled_by(3, _ => F64(rng.below(pick(edit rng, [2, 10, 90]))))
    before = @at(page) catch _ { continue }
    page[signal] += F64(1 + rng.below(10))
    after = @at(page) catch _ { continue }
    if after.value < before.value - 0.01 { return true }
  }

  false
}

test "a plain reversal at small values is found, however wide the ranges" {
  set_time_limit(480s)
  var rng = random.new(0), count = 0
  for _ in 0..150 {
    shape = random_ranker(edit rng, 1 + rng.below(2))
    var source = ""
    for name in names {
      end = pick(edit rng, [100, 3650, 1_000_000, 1_000_000_000])
      source.add("signal {name}: {pick(edit rng, ["", "whole "])}0 to {end}, increasing\n")
    }

    source.add("score = {shape.source()}")

    // The usual search would only take longer to give up.
    budget = Budget { plain: 20_000_000, layered: 0, small: 1_000_000_000 }
    for outcome in analyzed(source, 1000, budget).found.outcomes {
      if not shape.plainly_falls(edit rng, outcome.signal) { continue }
      if outcome.verdict is not :reversed(_) {
        panic("expected {names[outcome.signal]} to be reversed in\n{source}")
      }

      count += 1
    }
  }

  expect count > 100
}

// A condition may be about a slope, which can have calls that the file doesn't.
test "a `where` means the same if the file declares the built-in names that it doesn't call" {
  var rng = random.new(0), count = 0
  signals = "signal x: 0 to 9, increasing signal y: 0 to 9, any"
  forms: List<Text> = [
    "curve @ = (0, 0), (1, 1)",
    "steps @ = (0, 0), (1, 1)",
    "let @ = 2",
    "signal @: 0 to 0, any",
  ]
  for _ in 0..500 {
    score = random_shape(edit rng, 2).source()
    var declarations: Text = signals
    for name in ["ln", "log10", "exp", "sqrt"] {
      if score.contains("{name}(") or rng.below(4) == 0 { continue }
      declarations.add(" {pick(edit rng, forms).replace("@", name)}")
    }

    parsed = parser.parse("{declarations} score = {score}")
    var Lowered { terms, values, .. } = lowering.lower(parsed)
    slope = slopes_of(edit terms, values, 0)[values[parsed.score]]
    all = Region.declared(terms)
    rising = all.assuming(terms, slope, signs_of([:above]))
    for condition in wording.conditions(terms, rising, all, parsed.own_names) {
      if condition.starts_with("(long expression #") { continue }
      expect calls_in(condition, declarations) == calls_in(condition, signals)
      count += 1
    }
  }

  expect count > 400
}

// The built-in functions that a condition calls, if it's read below these declarations.
fn calls_in(condition: Str, declarations: Str) -> List<Function> {
  text = "{declarations} score = if {condition.replace(" = ", " == ")} then 1 else 0"
  parsed = parser.parse(text) catch e { panic("can't read `{condition}`: {e.message}") }
  parsed.nodes.filter_map(node => if node.expression is :call(each, _) { each } else { none })
}
