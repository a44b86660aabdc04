// Prints a formula's report, and reads it back as its user would.
import ./analysis { Analysis }
import ./budget { Budget }
import ./formula { Formula, Page }
import ./fraction { Fraction }
import ./parser
import ./report { Detail, Source }
import ./samples { Model }
import ./stages
import ./work

// A file named f, and its analysis.
pub data Analyzed { text: Text, formula: Formula, found: Analysis }

// The effort and the budget are only the analysis's. The later stages get their usual work.
pub fn analyzed(text: Str, effort: Int, budget: Budget? = none) -> Analyzed {
  formula = parser.parse(text)
  Analyzed { text, found: analysis.analyze(formula, effort, budget), formula }
}

pub fn Analyzed.report(self, detail: Detail, places: Size? = none) -> Text {
  source = Source { name: "f", text: @text }
  stages.report_on(source, @formula, @found, work.usual_effort, detail, places)
}

// A heading such as "x: proved increasing", and the lines under it.
pub data Section { name: Text, verdict: Text, lines: List<Text> }
pub data Printed { sections: List<Section>, summary: Text }

pub fn read_report(text: Str) -> Printed {
  var blocks = text.split_text("\n\n").map(block => block.lines().map(line => copy line.trim()))
  some([summary]) = blocks.pop() else panic("a report ends with one line: {text}")
  sections = blocks.map(lines => {
    (name, verdict) = halves(lines[0], ": ")
    Section { name, verdict, lines: lines[1..] }
  })

  Printed { sections, summary }
}

pub fn halves(text: Str, separator: Str) -> (Text, Text) {
  (before, some(after)) = text.cut_text(separator) else panic("expected `{separator}` in {text}")
  (before, after)
}

pub fn read_number(text: Str) -> Fraction {
  if text.strip_prefix("-") is some(rest) { return read_number(rest).negated() }
  if text.cut('/') is (top, some(bottom)) { return read_number(top).over(read_number(bottom)) }
  fraction.parse_decimal(text) else panic("expected a number: {text}")
}

// Reads "page A: x = 1, y = 2/3", which has to name every signal in order.
pub fn read_page(model: Model, line: Str, label: Str) -> Page {
  pairs = halves(line, "{label}: ").1.split_text(", ").map(pair => halves(pair, " = "))
  if pairs.map(pair => pair.0) != model.axes.map(axis => axis.name) { panic("a bad page: {line}") }
  pairs.map(pair => read_number(pair.1))
}

// A line such as "the slope is between 0 and 2 where x < 5". A condition is a formula whose score
// is 1 where it holds, or none if it was too long to print.
pub data Bound { subject: Text, low: Fraction?, high: Fraction?, conditions: List<Formula?> }

pub fn read_bound(model: Model, line: Str) -> Bound {
  (subject, rest) = halves(line, " is ")
  (range, conditions) = rest.cut_text(" where ")
  (low, high): (Fraction?, Fraction?) = match range.words().list()[..] {
    ["between", low, "and", high] => (read_number(low), read_number(high))
    ["at", "least", low] => (read_number(low), none)
    ["at", "most", high] => (none, read_number(high))
    ["unbounded"] => (none, none)
    else => (read_number(range), read_number(range))
  }

  texts = conditions.map(all => all.split_text(" and ").map(each => copy each)) else []
  Bound { subject, low, high, conditions: texts.map(text => read_condition(model, text)) }
}

fn read_condition(model: Model, text: Str) -> Formula? {
  if text.contains("(long expression #") { return none }
  condition = text.replace(" = ", " == ")
  declarations = halves(model.source(), "score = ").0
  parser.parse("{declarations} score = if {condition} then 1 else 0") catch e {
    panic("can't read `{text}`: {e.message}")
  }
}

pub fn Bound.may_apply(self, page: Page) -> Bool {
  @conditions.all(each => each is not some(test) or test.score_of(page) == :exact(fraction.one))
}

pub fn Bound.surely_applies(self, page: Page) -> Bool {
  not @conditions.has(none) and @may_apply(page)
}

pub fn Bound.covers(self, value: Fraction) -> Bool {
  not value.is_below(@low else value) and not (@high else value).is_below(value)
}

pub fn Bound.both(self, other: Bound) -> Bound {
  Bound {
    ..self,
    low: joined(@low, other.low, (a, b) => a.max(b)) else @low else other.low,
    high: joined(@high, other.high, (a, b) => a.min(b)) else @high else other.high,
  }
}

pub fn Bound.either(self, other: Bound) -> Bound {
  Bound {
    ..self,
    low: joined(@low, other.low, (a, b) => a.min(b)),
    high: joined(@high, other.high, (a, b) => a.max(b)),
  }
}

pub fn Bound.plus(self, other: Bound) -> Bound {
  Bound {
    ..self,
    low: joined(@low, other.low, (a, b) => a.plus(b)),
    high: joined(@high, other.high, (a, b) => a.plus(b)),
  }
}

fn joined(a: Fraction?, b: Fraction?, join: fn(Fraction, Fraction) -> Fraction) -> Fraction? {
  join(try a, try b)
}
