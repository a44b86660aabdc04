// Decides whether the score moves in each signal's declared direction.
import ./bounds { Bounds }
import ./changes { Image, changes_of }
import ./counterexample { Counterexample }
import ./divisions { Hazard }
import ./formula { Direction, Formula, Span, exact }
import ./fraction
import ./interval { Interval }
import ./jumps { Move }
import ./lowering { Lowered }
import ./region { Range, Region }
import ./search { Answer, Piece, Question, search }
import ./slopes { slopes_of }
import ./terms { TermId, Terms }
import ./wording

const short_effort = 25

// A step is the change in the score when a whole signal goes up by one.
pub type Measure = slope | step | jump(threshold: Span)

// Bounds on how the score moves as the signal rises, on the pages that meet the conditions.
pub data Finding { measure: Measure, range: Interval, conditions: List<Text> }

pub type Doubt =
  | unsettled(expression: Span, Finding)
  | no_limit(threshold: Span)  // Something divides by a number that nears zero at this threshold.
  | no_score(division: Span)

pub type Verdict = proved(List<Finding>) | reversed(Counterexample) | undecided(Doubt)

spec fn Verdict.is_about(self, formula: Formula, signal: Size) -> Bool {
  self is not :reversed(found) or found.is_about(formula, signal)
}

pub data Outcome { signal: Size, direction: Direction, verdict: Verdict }
pub data Analysis { hazard: Hazard?, outcomes: List<Outcome> }

// `effort` is how many regions may be examined for each slope, jump or division.
pub fn analyze(formula: Formula, effort: Int) -> Analysis {
  // Nothing is called proved while a division is in doubt.
  claim if result.hazard is not none {
    every outcome in result.outcomes { outcome.verdict is not :proved(_) }
  }

  // If no division is in doubt, no page divides by zero. A page that's said to really does.
  claim if result.hazard is none { formula.always_has_a_score() }
  claim if result.hazard is some(:by_zero(_, page)) { formula.exact_score(exact(page)) is none }

  // No signal that has a direction is left out.
  claim every signal, declared in formula.signals {
    declared.direction is none or any outcome in result.outcomes {
      outcome.signal == signal and outcome.direction == declared.direction
    }
  }

  // No signal has two verdicts, and they're in the order of the declarations.
  claim every j in 0..result.outcomes.size {
    every i in 0..j { result.outcomes[i].signal < result.outcomes[j].signal }
  }

  // Each verdict is on a declared direction, and a counterexample is for that signal and formula.
  claim every outcome in result.outcomes {
    outcome.signal < formula.signals.size
      and formula.signals[outcome.signal].direction == outcome.direction
      and outcome.verdict.is_about(formula, outcome.signal)
  }

  lowered = lowering.lower(formula)
  hazard = divisions.find_hazard(formula, lowered, effort)
  var outcomes = List<Outcome>()
  for signal, declared in formula.signals {
    direction = declared.direction else continue
    var verdict = Study { formula, signal, direction, effort }.decide(lowered)
    if verdict is :proved(_) and hazard is some(found) {
      verdict = :undecided(:no_score(found.division()))
    }

    outcomes.push(Outcome { signal, direction, verdict })
  }

  Analysis { hazard, outcomes }
}

// Both have to be proved. A counterexample outranks a doubt.
fn Verdict.and_also(take self, take other: Verdict) -> Verdict {
  match (self, other) {
    (:proved(first), :proved(second)) => :proved(first + second)
    (:proved(_), _) | (:undecided(_), :reversed(_)) => other
    else => self
  }
}

// A finding doesn't say which way its threshold is crossed. So if one of these has several jumps,
// it gets one finding that covers them all, in place of some that would contradict each other.
fn Verdict.pooled(take self, thresholds: Set<Span>) -> Verdict {
  match self {
    :proved(findings) => :proved(pool(findings, thresholds))
    :undecided(:unsettled(span, finding)) if finding.is_at_one_of(thresholds) =>
      :undecided(:unsettled(span, Finding { ..finding, range: interval.everything }))
    else => self
  }
}

fn pool(findings: [Finding], thresholds: Set<Span>) -> List<Finding> {
  var pooled = List<Finding>(), places = Map<Measure, Size>()
  for finding in findings {
    if not finding.is_at_one_of(thresholds) {
      pooled.push(finding)
    } else if places.get(finding.measure) is some(place) {
      pooled[place].range = pooled[place].range.union(finding.range)
    } else {
      places[finding.measure] = pooled.size
      pooled.push(Finding { ..finding, conditions: [] })
    }
  }

  pooled
}

fn Finding.is_at_one_of(self, thresholds: Set<Span>) -> Bool {
  @measure is :jump(threshold) and thresholds.has(threshold)
}

type Study { formula: read Formula, signal: Size, direction: Direction, effort: Int }

fn Study.decide(self, lowered: Lowered) -> Verdict {
  claim result.is_about(@formula, @signal)

  declared = @formula.signals[@signal]
  if declared.low == declared.high { return :proved([]) }
  if not declared.is_whole { return @check_slopes_and_jumps(lowered) }

  // Either way to check it may get stuck where the other is quick, so both get a short try first.
  if @effort > short_effort {
    verdict = Study { ..self, effort: short_effort }.check_whole(lowered)
    if verdict is not :undecided(_) { return verdict }
  }

  @check_whole(lowered)
}

fn Study.check_whole(self, lowered: Lowered) -> Verdict {
  claim result.is_about(@formula, @signal)

  by_steps = @check_steps(lowered)
  if by_steps is :undecided(_)
      and @check_without_gaps() is some(verdict)
      and verdict is not :undecided(_) {
    return verdict
  }

  by_steps
}

// Compares each value of a whole signal with the next, which covers any thresholds between them.
fn Study.check_steps(self, given: Lowered) -> Verdict {
  claim result.is_about(@formula, @signal)

  var lowered = copy given
  steps = changes_of(edit lowered.terms, lowered.values, :nothing, :step_up(@signal))
  declared = @formula.signals[@signal]
  starts = Range { low: declared.low, high: declared.high.minus(fraction.one) }
  @check_rate(
    edit lowered,
    :step,
    steps,
    Region.declared(lowered.terms).with_range(@signal, starts),
  )
}

// Treats a whole signal as if it took the values in between too, which is sometimes easier to
// prove. Returns none if those may have no score.
fn Study.check_without_gaps(self) -> Verdict? {
  claim if result is some(verdict) { verdict.is_about(@formula, @signal) }

  var relaxed: Formula = copy @formula
  relaxed.signals[@signal].is_whole = false
  lowered = lowering.lower(relaxed)
  if divisions.find_hazard(relaxed, lowered, @effort) is none {
    @check_slopes_and_jumps(lowered)
  } else {
    none
  }
}

fn Study.check_slopes_and_jumps(self, given: Lowered) -> Verdict {
  claim result.is_about(@formula, @signal)

  var lowered = copy given
  slopes = slopes_of(edit lowered.terms, lowered.values, @signal)
  score = lowered.values[@formula.score]
  var verdict = @check_rate(edit lowered, :slope, slopes, Region.declared(lowered.terms))
  crossings = jumps.crossings(edit lowered.terms, score, @signal)
  var measured = Set<Span>(), mixed = Set<Span>()
  for i, crossing in crossings {
    for move in Move.all {
      if verdict is :reversed(_) { return verdict }
      jump = jumps.jump(lowered.terms, score, @signal, crossings[..=i], move) else continue
      threshold = lowered.threshold_spans[crossing.test]
      checked = @check_jump(jump, threshold)
      if checked is not :proved([]) and not measured.add(threshold) { _ = mixed.add(threshold) }
      verdict = verdict.and_also(checked)
    }
  }

  verdict.pooled(mixed)
}

// `rates` has the slope or the step of each expression's term.
fn Study.check_rate(
  self,
  edit lowered: Lowered,
  measure: Measure,
  rates: Image,
  region: Region,
) -> Verdict {
  claim result.is_about(@formula, @signal)

  goal = @toward_goal(edit lowered.terms, rates[lowered.values[@formula.score]])
  match @ask(lowered.terms, Question {
    goal,
    region,
    moving: @signal,
    skips_lone_values: measure == :slope,
  }) {
    :holds(pieces) => :proved(pieces.map(piece => @finding(lowered.terms, measure, piece, region)))
    :refuted(found) => :reversed(found)
    :undecided(piece) => {
      expression = doubtful_expression(@formula, lowered, rates, piece.region)
      :undecided(:unsettled(expression, @finding(lowered.terms, measure, piece, region)))
    }
  }
}

fn Study.check_jump(self, take jump: jumps.Jump, threshold: Span) -> Verdict {
  claim result.is_about(@formula, @signal)

  var terms = take jump.terms
  region = jump.region
  limit: Verdict = match @ask(terms, Question { goal: jump.risk, region, moving: @signal }) {
    :holds(_) => :proved([])
    :refuted(found) => return :reversed(found)
    :undecided(_) => :undecided(:no_limit(threshold))
  }

  goal = @toward_goal(edit terms, jump.size)
  measure: Measure = :jump(threshold)
  (size, pieces): (Verdict, List<Piece>) = match @ask(terms, Question {
    goal,
    region,
    moving: @signal,
  }) {
    :holds(all) => (:proved(all.map(piece => @finding(terms, measure, piece, region))), all)
    :refuted(found) => return :reversed(found)
    :undecided(piece) =>
      (:undecided(:unsettled(threshold, @finding(terms, measure, piece, region))), [piece])
  }

  // A finding's conditions can't say which side a tie chose.
  is_mixed = pieces.any(piece => piece.region.narrows_a_tie(terms, region))
  limit.and_also(if is_mixed { size.pooled(Set.of([threshold])) } else { size })
}

fn Study.ask(self, terms: Terms, question: Question) -> Answer<Counterexample> {
  claim if result is :refuted(found) { found.is_about(@formula, @signal) }

  search(terms, question, @effort, lead => counterexample.near(@formula, @signal, lead))
}

// Turns a change in the score into a term that mustn't be negative.
fn Study.toward_goal(self, edit terms: Terms, change: TermId) -> TermId {
  if @direction == :increasing { change } else { terms.negated(change) }
}

fn Study.finding(
  self,
  terms: Terms,
  measure: Measure,
  piece: Piece,
  whole_region: Region,
) -> Finding {
  range = if @direction == :increasing { piece.range } else { piece.range.negated() }
  Finding { measure, range, conditions: wording.conditions(terms, piece.region, whole_region) }
}

// The innermost expression on a path from the score whose rate may have either sign.
fn doubtful_expression(formula: Formula, lowered: Lowered, rates: Image, region: Region) -> Span {
  var within =
    Bounds.within(lowered.terms, region) else panic("an open region isn't known to be empty")
  var id = formula.score
  loop {
    expression = formula.nodes[id].expression
    var operands = expression.operands()
    if expression is :branch(_, yes, no) {
      taken = within.possible_arms(lowered.terms.all[lowered.values[id]])
      operands = [yes, no].filter(
        arm => taken.has(lowered.values[arm]) or lowered.values[arm] == lowered.values[id]
      )
    }

    id = operands.first_where(operand => within.of(rates[lowered.values[operand]]).has_both_signs())
      else return formula.nodes[id].span
  }
}
