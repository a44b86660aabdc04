// Works out a formula that has logarithms, roots or exponentials on some pages. Each value is a
// term with no variables, so equal inputs share one, and its bounds hold the true number.
import ./bounds { Bounds }
import ./formula { Direction, Expression, Formula, NodeId, Page, Threshold, Value, exact }
import ./fraction { one }
import ./lowering { Lowered }
import ./precision { usual_digits }
import ./region { Region }
import ./terms { TermId, Terms, zero }
import ./work { Work }

// What each node is worth on one page.
pub data Reading {
  values: List<Value>,
  settled: Map<Threshold, Bool> = Map(),  // Two ranges may not show whether a threshold holds.
}

pub fn Reading.holds(self, threshold: Threshold) -> Bool? {
  @settled.get(threshold) else threshold.holds(@values)
}

// Where the page goes from a branch. It's none for any other expression, or if it can't be told.
pub fn Reading.arm_taken(self, expression: Expression) -> NodeId? {
  :branch(threshold, yes, no) = expression else return none
  if try @holds(threshold) { yes } else { no }
}

// Reads a page of any formula, with up to this many digits if it takes them to show whether the
// score has a value.
pub fn read_page(formula: Formula, page: Page, most_digits: Size) -> Reading {
  claim if formula.is_rational() and formula.score < result.values.size {
    result.values[formula.score].agrees_with(formula.exact_score(exact(page)))
  }

  if not formula.has_calls() { return Reading { values: formula.values(page) } }
  estimator = Estimator(formula, [page])
  var digits: Size = usual_digits
  loop {
    reading = estimator.read(0, digits)
    digits *= 2
    if reading.values[formula.score] != :unknown or digits > most_digits or work.is_spent() {
      return reading
    }
  }
}

// A term for each node, and for each threshold one that's 1 if it holds and 0 if it doesn't.
data PageTerms { values: List<TermId>, truths: Map<Threshold, TermId> }

pub type Estimator {
  formula: read Formula,
  terms: Terms,
  pages: List<PageTerms>,
  change: TermId,  // The last page's score, less the first's.
}

pub fn Estimator.new(formula: Formula, pages: [Page]) -> Estimator {
  var lowered = Lowered { terms: Terms([]) }, all = List<PageTerms>()
  yes = lowered.terms.constant(one)
  for page in pages {
    lowered.move_to(formula, page)
    var truths = Map<Threshold, TermId>()
    for threshold in lowered.tests.keys() {
      truths[threshold] = lowered.choose(threshold, yes, zero)
    }

    all.push(PageTerms { values: lowered.values, truths })
  }

  scores = all.map(each => each.values[formula.score])
  change = lowered.terms.difference(scores[scores.size - 1], scores[0])
  Estimator { formula, terms: lowered.terms, pages: all, change }
}

// Whether the score may move against this direction. Ranges alone can't show that two are equal.
pub fn Estimator.may_reverse(self, direction: Direction, digits: Size) -> Bool {
  region = Region { ranges: [], digits }
  var bounds = Bounds.within(@terms, region) else panic("it assumes nothing")
  range = bounds.of(@change)
  if direction == :increasing { range.may_be_negative() } else { range.may_be_positive() }
}

pub fn Estimator.read(self, page: Size, digits: Size) -> Reading {
  Work.spend(200 * @formula.nodes.size)
  own = @pages[page]
  region = Region { ranges: [], digits }
  var bounds = Bounds.within(@terms, region) else panic("it assumes nothing")
  var reading = Reading { values: [] }
  for id, node in @formula.nodes {
    if node.expression is :branch(threshold, _, _)
        and reading.lack_in([threshold.left, threshold.right]) is none
        and bounds.of(own.truths[threshold]).only_value() is some(truth) {
      reading.settled[threshold] = truth == one
    }

    // A term's bounds only hold if it has a value.
    value: Value = reading.lack_of(node.expression) else {
      range = bounds.of(own.values[id])
      if range.only_value() is some(only) { :exact(only) } else { :within(range) }
    }

    reading.values.push(value)
  }

  reading
}

// Returns none if the expression surely has a value, and otherwise what's known in place of one.
fn Reading.lack_of(self, expression: Expression) -> Value? {
  if expression is :branch(threshold, yes, no) {
    holds =
      @settled.get(threshold) else return @lack_in([threshold.left, threshold.right]) else :unknown
    return @lack_in([if holds { yes } else { no }])
  }

  lack = @lack_in(expression.operands())
  (fault, input) = expression.fault() else return lack
  inputs = @values[input].range() else return lack
  if fault.must_occur(inputs) { return :undefined }
  if lack is none and fault.may_occur(inputs) { :unknown } else { lack }
}

fn Reading.lack_in(self, ids: [NodeId]) -> Value? {
  if ids.any(id => @values[id] is :undefined) { return :undefined }
  if ids.any(id => @values[id] is :unknown) { :unknown } else { none }
}
