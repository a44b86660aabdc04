// Random formulas, in every form that README.md lists. They have their own type and evaluator here,
// and only share the fractions with the program.
import random
import ./fraction { Fraction, one, whole, zero }

pub type Sample =
  | signal(Size)
  | named(Size)  // A `let`.
  | number(Fraction)
  | negate(Sample)
  | apply(Text, Sample, Sample)
  | power(Sample, Size)
  | call(Text, List<Sample>)
  | lookup(table: Size, Sample)
  | choose(Check, Sample, Sample)

pub type Check =
  | chain(List<Sample>, symbols: List<Text>)
  | both(Check, Check)
  | either(Check, Check)
  | opposite(Check)

// `direction` is 1 for increasing, -1 for decreasing and 0 for any.
pub data Axis { name: Text, low: Fraction, high: Fraction, is_whole: Bool, direction: Int }
pub data Table { is_curve: Bool, rows: List<(Fraction, Fraction)> }
pub data Model { axes: List<Axis>, tables: List<Table>, lets: List<Sample>, score: Sample }

pub fn Axis.allows(self, value: Fraction) -> Bool {
  not value.is_below(@low) and not @high.is_below(value) and (not @is_whole or value.is_whole())
}

// Few and small numbers make thresholds coincide, and rising operators make proofs common.
const operators: List<Text> = ["+", "+", "+", "*", "*", "-", "/"]
const relations: List<Text> = ["<", "<=", ">", ">=", ">", ">=", "==", "!="]
const names: List<Text> = ["x", "y", "z", "w"]

pub fn ratio(top: Int, bottom: Int) -> Fraction { whole(top).over(whole(bottom)) }

pub fn pick<T: Copy>(edit rng: random.Rng, choices: [T]) -> T { choices[rng.below(choices.size)] }

pub fn random_model(edit rng: random.Rng) -> Model {
  var model = Model { axes: [], tables: [], lets: [], score: :number(zero) }
  for name in names[..pick(edit rng, [1, 2, 2, 2, 3, 4])] {
    model.axes.push(random_axis(edit rng, name))
  }

  for _ in 0..1 + rng.below(3) { model.tables.push(random_table(edit rng)) }
  for _ in 0..rng.below(3) {
    model.lets.push(model.random_sample(edit rng, 1 + rng.below(2)))
  }

  model.score = match rng.below(4) {
    0 => model.random_staircase(edit rng, 1 + rng.below(3))
    // The slope is steep enough to hide any drop from a grid.
    1 => :apply("+", model.random_sample(edit rng, 3), :apply("*", :number(whole(999)), :signal(0)))
    else => model.random_sample(edit rng, 2 + rng.below(3))
  }

  model
}

// Mostly jumps, at thresholds that x often crosses together, so that only the jumps decide it.
fn Model.random_staircase(self, edit rng: random.Rng, depth: Int) -> Sample {
  if depth <= 0 { return @random_leaf(edit rng) }
  (a, b) = (@random_staircase(edit rng, depth - 1), @random_staircase(edit rng, depth - 1))
  match rng.below(8) {
    0 => :apply(pick(edit rng, operators), a, b)
    1 => :choose(:both(@random_edge(edit rng), @random_edge(edit rng)), a, b)
    2 => :choose(@random_edge(edit rng), a, b)
    3 => :choose(:either(@random_edge(edit rng), @random_edge(edit rng)), :apply("+", a, b), b)
    4 => :choose(:chain([a, @random_leaf(edit rng)], [pick(edit rng, relations)]), a, b)
    else => :choose(@random_edge(edit rng), :apply("+", a, b), b)
  }
}

// Most of these are met when x is 1, or 1 and y is too.
fn Model.random_edge(self, edit rng: random.Rng) -> Check {
  (x, other): (Sample, Sample) = (:signal(0), :signal(rng.below(@axes.size)))
  from_two: Sample = :apply("-", :number(whole(2)), x)
  left: Sample = match rng.below(9) {
    0 => :power(x, 2 + rng.below(2))
    1 => :apply("*", x, other)
    2 => :call(if rng.below(2) == 0 { "min" } else { "max" }, [x, other])
    3 => :call("abs", [from_two])
    4 => :apply("*", x, from_two)
    5 => :lookup(rng.below(@tables.size), x)
    else => x
  }

  :chain([left, if rng.below(4) == 0 { other } else { :number(one) }], [pick(edit rng, relations)])
}

fn random_axis(edit rng: random.Rng, name: Str) -> Axis {
  is_whole = rng.below(4) == 0
  unit = if is_whole or rng.below(4) != 0 { 1 } else { pick(edit rng, [2, 3, 10]) }
  low = pick(edit rng, [0, 0, 0, 0, 1, 1, 2, -1, -1, -4])
  width = pick(edit rng, [0, 1, 2, 2, 3, 3, 3, 3, 4, 4, 5, 7, 10, 100])
  direction = pick(edit rng, [1, 1, 1, 1, 1, -1, -1, 0])
  Axis { name, low: ratio(low, unit), high: ratio(low + width, unit), is_whole, direction }
}

// Half of the tables only rise, and the rest wander.
fn random_table(edit rng: random.Rng) -> Table {
  least_rise = pick(edit rng, [0, -2])
  var rows = List<(Fraction, Fraction)>()
  var x = whole(rng.below(4) - 2), y = whole(rng.below(4) - 1)
  for _ in 0..pick(edit rng, [1, 2, 2, 3, 3, 4, 5, 6, 9]) {
    rows.push((x, y))
    x = x.plus(pick(edit rng, [one, one, one, whole(2), ratio(1, 2), ratio(1, 3)]))
    y = y.plus(ratio(least_rise + rng.below(5), pick(edit rng, [1, 1, 4])))
  }

  Table { is_curve: rng.below(2) == 0, rows }
}

fn Model.random_leaf(self, edit rng: random.Rng) -> Sample {
  match rng.below(16) {
    0..=3 => :signal(0)
    4..=6 if not @lets.is_empty() => :named(rng.below(@lets.size))
    4..=9 => :signal(rng.below(@axes.size))
    10 => :number(pick(edit rng, [ratio(1, 2), ratio(1, 100), ratio(5, 2), whole(7), whole(50)]))
    else => :number(whole(rng.below(4)))
  }
}

fn Model.random_samples(self, edit rng: random.Rng, count: Int, depth: Int) -> List<Sample> {
  List.filled_by(count, _ => @random_sample(edit rng, depth))
}

fn Model.random_sample(self, edit rng: random.Rng, depth: Int) -> Sample {
  if depth <= 0 or rng.below(5) == 0 { return @random_leaf(edit rng) }
  first = @random_sample(edit rng, depth - 1)
  match rng.below(22) {
    0 | 1 => :power(@random_sample(edit rng, depth - 2), pick(edit rng, [0, 1, 2, 2, 2, 3, 3, 4]))
    2 => :negate(first)
    3 => :call("abs", [first])
    4 => :call("clamp", [first] + @random_samples(edit rng, 2, depth - 2))
    5 | 6 => {
      others = @random_samples(edit rng, pick(edit rng, [1, 1, 2]), depth - 1)
      :call(if rng.below(2) == 0 { "min" } else { "max" }, [first] + others)
    }
    7..=9 => :lookup(rng.below(@tables.size), first)
    10..=12 =>
      :choose(@random_check(edit rng, depth - 1), first, @random_sample(edit rng, depth - 1))
    // A bonus, whose two branches have the same slope but for the bonus's own.
    13 | 14 => :choose(
      @random_check(edit rng, depth - 1),
      :apply("+", first, @random_sample(edit rng, depth - 2)),
      first,
    )
    else => :apply(pick(edit rng, operators), first, @random_sample(edit rng, depth - 1))
  }
}

fn Model.random_check(self, edit rng: random.Rng, depth: Int) -> Check {
  match if depth <= 0 { 3 + rng.below(7) } else { rng.below(10) } {
    0 => :both(@random_check(edit rng, depth - 1), @random_check(edit rng, depth - 1))
    1 => :either(@random_check(edit rng, depth - 1), @random_check(edit rng, depth - 1))
    2 => :opposite(@random_check(edit rng, depth - 1))
    3 => :chain(
      [@random_leaf(edit rng), @random_sample(edit rng, depth), @random_leaf(edit rng)],
      [pick(edit rng, relations), pick(edit rng, relations)],
    )
    else =>
      :chain([@random_sample(edit rng, depth), @random_leaf(edit rng)], [pick(edit rng, relations)])
  }
}

// Its tables have the same rows, so that a report has to tell them apart in some other way.
pub fn random_lookalikes(edit rng: random.Rng) -> Model {
  var model = random_model(edit rng)
  model.tables = List.filled(3, random_table(edit rng))
  model.score = :number(zero)
  for table in 0..3 {
    argument: Sample = :apply(pick(edit rng, ["+", "*"]), :signal(0), model.random_leaf(edit rng))
    share: Sample = :apply("*", model.random_leaf(edit rng), :lookup(Size(table), argument))
    model.score = :apply("+", model.score, share)
  }

  model
}

// A table of scores by the sides of two thresholds that are both met when x is 1. Their tests may
// rise, fall, touch zero, rest there, or have a bend or no slope there.
pub fn random_junction(edit rng: random.Rng) -> Model {
  axes = ["x", "y"].map(name => Axis {
    name,
    low: zero,
    high: whole(2),
    is_whole: false,
    direction: if name == "x" { 1 } else { 0 },
  })

  (first, second) = (random_gap(edit rng), random_gap(edit rng))
  (odd_one, odd_value) = (rng.below(9), pick(edit rng, [0, 2]))
  is_random = rng.below(2) == 0
  cells: List<Sample> = List.filled_by(
    9,
    i => :number(
      whole(if is_random { rng.below(3) } else if i == odd_one { odd_value } else { 1 })
    ),
  )
  rows = List.filled_by(3, row => by_side(second, cells[3 * row..3 * row + 3]))
  Model { axes, tables: [], lets: [], score: by_side(first, rows) }
}

fn by_side(gap: Sample, arms: [Sample]) -> Sample {
  sides: List<Sample> = [gap, :number(zero)]
  :choose(:chain(sides, ["<"]), arms[0], :choose(:chain(sides, ["=="]), arms[1], arms[2]))
}

fn random_gap(edit rng: random.Rng) -> Sample {
  gap: Sample = :apply("-", :signal(0), :number(one))
  shapes: List<Sample> = [
    gap,
    :power(gap, 2),
    :power(gap, 3),
    :call("abs", [gap]),
    :call("min", [gap, :number(zero)]),
    :call("max", [gap, :number(zero)]),
  ]

  factors: List<Sample> = [
    :number(one),
    :negate(:number(one)),
    :apply("-", :signal(1), :number(one)),
    :apply("-", :number(ratio(5, 2)), :signal(0)),
    :apply("+", :signal(0), :number(ratio(1, 2))),
  ]

  :apply("*", pick(edit rng, shapes), pick(edit rng, factors))
}

pub fn Model.source(self) -> Text {
  var text = ""
  for axis in @axes {
    direction = ["decreasing", "any", "increasing"][axis.direction + 1]
    kind = if axis.is_whole { "whole " } else { "" }
    text.add("signal {axis.name}: {kind}{axis.low} to {axis.high}, {direction}\n")
  }

  for i, table in @tables {
    rows = table.rows.map(((x, y)) => "({x}, {y})")
    text.add("{if table.is_curve { "curve" } else { "steps" }} t{i} = {rows.join(", ")}\n")
  }

  for i, sample in @lets { text.add("let v{i} = {sample.source()}\n") }
  text + "score = {@score.source()}\n"
}

// How tightly it binds, from 0 for an `if` to 5 for a name or a call.
fn Sample.level(self) -> Int {
  match self {
    :choose(_, _, _) => 0
    :apply(symbol, _, _) => if symbol is "+" | "-" { 1 } else { 2 }
    :negate(_) => 3
    :power(_, _) => 4
    else => 5
  }
}

// Has only the brackets that it needs, so that the parser's precedence is tried too.
pub fn Sample.source(self, least_level: Int = 0) -> Text {
  text = match self {
    :signal(index) => copy names[index]
    :named(index) => "v{index}"
    :number(value) => "{value}"
    :negate(a) => "-{a.source(4)}"
    :apply(symbol, a, b) => "{a.source(@level())} {symbol} {b.source(@level() + 1)}"
    :power(a, exponent) => "{a.source(5)}^{exponent}"
    :call(name, arguments) => "{name}({arguments.map(each => each.source()).join(", ")})"
    :lookup(table, a) => "t{table}({a.source()})"
    :choose(check, a, b) => "if {check.source()} then {a.source()} else {b.source()}"
  }

  if @level() < least_level { "({text})" } else { text }
}

fn Check.source(self, least_level: Int = 0) -> Text {
  (level, text) = match self {
    :either(a, b) => (0, "{a.source(0)} or {b.source(0)}")
    :both(a, b) => (1, "{a.source(1)} and {b.source(1)}")
    :opposite(a) => (2, "not {a.source(3)}")
    :chain(operands, symbols) => {
      links = List.filled_by(symbols.size, i => " {symbols[i]} {operands[i + 1].source(1)}")
      (3, operands[0].source(1) + links.join(""))
    }
  }

  if level < least_level { "({text})" } else { text }
}

// Returns none if the page divides by zero.
pub fn Model.score_of(self, page: [Fraction]) -> Fraction? { @visit(page).score }

// `path` has the sign of each comparison and divisor that was reached. The score can only jump, or
// stop being defined, where that changes.
pub data Visit { score: Fraction?, path: List<Int> }

pub fn Model.visit(self, page: [Fraction]) -> Visit {
  var run = Run { model: self, page }
  score = run.value(@score)
  Visit { score, path: run.path }
}

// The limit of a sample on the way from `beside`, which is a hair away, to `page`. That's its value
// on `page` if every comparison comes out as it does on `beside`.
pub fn Model.limit(self, sample: Sample, page: [Fraction], beside: [Fraction]) -> Fraction? {
  var first = Run { model: self, page: beside }
  _ = try first.value(sample)
  var second = Run { model: self, page, guide: first.path }
  second.value(sample)
}

// A comparison or a step, which a report calls `text`. It's met where `gap` is zero.
pub data Threshold { text: Text, gap: Sample }

// Lists every threshold that's written, whether or not it's reached.
pub fn Model.thresholds(self) -> List<Threshold> {
  var found = List<Threshold>()
  for sample in @lets + [@score] { @add_thresholds(sample, edit found) }
  found
}

fn Model.add_thresholds(self, sample: Sample, edit found: List<Threshold>) {
  operands: List<Sample> = match sample {
    :signal(_) | :named(_) | :number(_) => []
    :negate(a) | :power(a, _) | :lookup(_, a) => [a]
    :apply(_, a, b) => [a, b]
    :call(_, arguments) => arguments
    :choose(check, a, b) => check.add_thresholds(edit found) + [a, b]
  }

  if sample is :lookup(index, a) and not @tables[index].is_curve {
    for (x, y) in @tables[index].rows {
      _ = found.push_unique(Threshold {
        text: "`({x}, {y})` in t{index}",
        gap: :apply("-", a, :number(x)),
      })
    }
  }

  for operand in operands { @add_thresholds(operand, edit found) }
}

// Returns the samples that it compares.
fn Check.add_thresholds(self, edit found: List<Threshold>) -> List<Sample> {
  match self {
    :both(a, b) | :either(a, b) => a.add_thresholds(edit found) + b.add_thresholds(edit found)
    :opposite(a) => a.add_thresholds(edit found)
    :chain(operands, symbols) => {
      for i, symbol in symbols {
        (left, right) = (operands[i], operands[i + 1])
        text = "`{left.source(1)} {symbol} {right.source(1)}`"
        _ = found.push_unique(Threshold { text, gap: :apply("-", left, right) })
      }

      operands
    }
  }
}

// Works a formula out on one page. If it has a guide, it takes that path.
type Run { model: read Model, page: [Fraction], guide: List<Int> = [], path: List<Int> = [] }

fn Run.side(edit self, left: Fraction, right: Fraction) -> Int {
  side = @guide.get(@path.size) else left.minus(right).sign()
  @path.push(side)
  side
}

fn Run.value(edit self, sample: Sample) -> Fraction? {
  match sample {
    :signal(index) => @page[index]
    :named(index) => @value(copy @model.lets[index])
    :number(value) => value
    :negate(a) => zero.minus(try @value(a))
    :apply(symbol, left, right) => {
      (a, b) = (try @value(left), try @value(right))
      match symbol {
        "+" => a.plus(b)
        "-" => a.minus(b)
        "*" => a.times(b)
        else => if @side(b, zero) == 0 or b.is_zero() { none } else { a.over(b) }
      }
    }
    :power(a, exponent) => {
      base = try @value(a)
      var product = one
      for _ in 0..exponent { product = product.times(base) }
      product
    }
    :call(name, arguments) => {
      var values = List<Fraction>()
      for argument in arguments { values.push(try @value(argument)) }
      built_in(name, values)
    }
    :lookup(index, a) => {
      input = try @value(a)
      Table { is_curve, rows } = copy @model.tables[index]
      if is_curve { on_curve(rows, input) } else { @on_steps(rows, input) }
    }
    :choose(check, a, b) => if try @holds(check) { @value(a) } else { @value(b) }
  }
}

fn built_in(name: Str, values: [Fraction]) -> Fraction {
  var sorted = copy values
  sorted.sort_with((a, b) => a.is_below(b))
  match (name, values) {
    ("abs", [value]) => value.times(whole(value.sign()))
    ("clamp", [value, floor, cap]) if cap.is_below(value) or cap.is_below(floor) => cap
    ("clamp", [value, floor, _]) => if value.is_below(floor) { floor } else { value }
    ("min", _) => sorted[0]
    else => sorted[sorted.size - 1]
  }
}

// Adds up the share of each line's rise that the input has passed.
fn on_curve(rows: [(Fraction, Fraction)], input: Fraction) -> Fraction {
  var output = rows[0].1
  for i in 1..rows.size {
    ((x0, y0), (x1, y1)) = (rows[i - 1], rows[i])
    if not x0.is_below(input) { break }
    share = if input.is_below(x1) { input.minus(x0).over(x1.minus(x0)) } else { one }
    output = output.plus(share.times(y1.minus(y0)))
  }

  output
}

fn Run.on_steps(edit self, rows: [(Fraction, Fraction)], input: Fraction) -> Fraction {
  var output = rows[0].1
  for (x, y) in rows[1..] {
    if @side(input, x) >= 0 { output = y }
  }

  output
}

fn Run.holds(edit self, check: Check) -> Bool? {
  match check {
    :both(a, b) => if try @holds(a) { @holds(b) } else { false }
    :either(a, b) => if try @holds(a) { true } else { @holds(b) }
    :opposite(a) => not (try @holds(a))
    :chain(operands, symbols) => {
      var left = try @value(operands[0])
      for i, symbol in symbols {
        right = try @value(operands[i + 1])
        side = @side(left, right)
        is_met = match symbol {
          "<" => side < 0
          "<=" => side <= 0
          ">" => side > 0
          ">=" => side >= 0
          "==" => side == 0
          else => side != 0
        }

        if not is_met { return false }
        left = right
      }

      true
    }
  }
}
