// A random formula and its report, with what this folder's checks share.
import random
import /src/analysis { Analysis, Outcome }
import /src/counterexample
import /src/formula { Page }
import /src/fraction { Fraction, whole }
import /src/parser
import /src/printed { Analyzed, Section, halves, read_number, read_page }
import /src/probes { moved }
import /src/samples { Axis, Model, ratio }

// A formula, and its report.
pub data Trial { model: Model, text: Text }

pub fn Trial.demand(self, is_true: Bool, what: Str, page: [Fraction] = []) {
  if is_true { return }
  panic("expected {what} at {page.map(value => "{value}")} in\n{@model.source()}{@text}")
}

pub fn Trial.score_of(self, page: [Fraction]) -> Fraction {
  score = @model.score_of(page)
  @demand(score is not none, "a score", page)
  score else panic("it was just checked")
}

pub fn Trial.check_is_allowed(self, page: Page) {
  for i, axis in @model.axes { @demand(axis.allows(page[i]), "a page in the ranges", page) }
}

// Returns the two pages, and the two scores that are printed.
pub fn Trial.check_pages(self, signal: Size, section: Section) -> (List<Page>, List<Fraction>) {
  a = read_page(@model, section.lines[0], "page A")
  b = read_page(@model, section.lines[1], "page B")
  for page in [a, b] { @check_is_allowed(page) }
  @demand(a[signal].is_below(b[signal]) and moved(a, signal, b[signal]) == b, "one difference")

  Axis { name, direction, .. } = @model.axes[signal]
  order = if direction > 0 { "lower" } else { "higher" }
  scores = halves(section.lines[2], "B has more {name}, but scores {order}: A = ").1
  (of_a, of_b) = halves(scores, ", B = ")
  @demand(@score_of(b).minus(@score_of(a)).sign() == -direction, "the wrong order")
  ([a, b], [read_number(of_a), read_number(of_b)])
}

pub fn Trial.is_reversed(self, signal: Size, pages: [Page]) -> Bool {
  pages.all(page => every i in 0..page.size { @model.axes[i].allows(page[i]) })
    and @model.score_of(pages[0]) is some(a)
    and @model.score_of(pages[1]) is some(b)
    and b.minus(a).sign() == -@model.axes[signal].direction
}

// Two pages that x ranks the wrong way. Unlike a search's, they're often far apart and seldom
// round.
pub fn Trial.random_reversal(self, edit rng: random.Rng) -> List<Page>? {
  if @model.axes[0].direction == 0 { return none }
  for _ in 0..30 {
    page = @model.axes.map(axis => probes.random_value(edit rng, axis))
    pages: List<Page> = [page, moved(page, 0, probes.random_value(edit rng, @model.axes[0]))]
    if page[0].is_below(pages[1][0]) and @is_reversed(0, pages) { return pages }
  }

  none
}

// The report on a counterexample that has these pages, as if the search had found them.
pub fn Trial.report_on(self, signal: Size, pages: [Page], places: Size? = none) -> Section {
  text = @model.source()
  parsed = parser.parse(text)
  found = counterexample.between(parsed, signal, pages[0], pages[1][signal])
    else panic("they're ranked the wrong way")
  direction = parsed.signals[signal].direction else panic("it has one")
  outcomes: List<Outcome> = [Outcome { signal, direction, verdict: :reversed(found) }]
  file = Analyzed { text, formula: parsed, found: Analysis { hazard: none, outcomes } }
  printed.read_report(file.report(:full, places)).sections[0]
}

// Reads "f:2:9: this goes from 1 to 0".
pub fn blamed_values(section: Section) -> List<Fraction> {
  (from, to) = halves(halves(section.lines[3], " from ").1, " to ")
  [read_number(from), read_number(to)]
}

pub fn nearest(values: [Fraction], places: Size) -> List<Fraction> {
  scale = whole(10).power(places)
  values.map(x => {
    sign = whole(x.sign())
    x.times(sign).times(scale).plus(ratio(1, 2)).floor().over(scale).times(sign)
  })
}

pub fn nearest_apart(values: [Fraction], least: Size) -> List<Fraction> {
  var places = least
  while nearest(values[..1], places) == nearest(values[1..], places) { places += 1 }
  nearest(values, places)
}
