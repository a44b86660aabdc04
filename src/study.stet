// Decides whether the score moves in one signal's declared direction, by its steps, or by its
// slopes and jumps.
import ./bounds { Bounds }
import ./changes { Image, are_changes, are_compared, changes_of }
import ./counterexample { Counterexample }
import ./divisions
import ./formula { Direction, ExactPage, Formula, NodeId, Span, Threshold }
import ./fraction
import ./jumps { Crossing, Jump, Move }
import ./lowering { Lowered, world_of }
import ./number { Number }
import ./region { Range, Region }
import ./search { Answer, LoneValues, Piece, Question, search }
import ./slopes { slopes_of }
import ./terms { TermId, Terms }
import ./thresholds
import ./verdicts { Doubt, Finding, Measure, Verdict }
import ./wording
import ./work { Work }
import ./world { World }
import ./interval

part proofs/study

// How many regions a short try examines.
pub const short_effort = 25

// About what it takes to work out a slope, a step or a jump, for each of a formula's terms.
const steps_to_begin = 1000

pub data Study { formula: read Formula, signal: Size, direction: Direction, effort: Int }

// On every page of the region where it's defined, this change in the score has the right sign,
// unless the signal has one of the lone values.
spec fn Study.is_right(
  self,
  terms: Terms,
  change: TermId,
  region: Region,
  lone: LoneValues,
) -> Bool {
  every w: World {
    if terms.is_page(w)
        and region.has(w)
        and not lone.all.has(w.at(@signal))
        and w.of(change) is some(x) {
      @direction.permits(number.zero(), x)
    }
  }
}

spec fn Study.is_nearly_right(self, terms: Terms, change: TermId, region: Region) -> Bool {
  opaque
  any lone: LoneValues { @is_right(terms, change, region, lone) }
}

spec fn no_values() -> LoneValues { LoneValues { all: [] } }

// The jump's limit never divides by zero, and its size has the right sign.
spec fn Study.is_harmless(self, jump: Jump) -> Bool {
  opaque
  Question { goal: jump.risk, region: jump.region, moving: @signal }.is_true(jump.terms)
    and @is_right(jump.terms, jump.size, jump.region, no_values())
}

// So is the jump for each of these moves over the last of these crossings.
spec fn Study.crosses_harmlessly(
  self,
  lowered: Lowered,
  crossings: [Crossing],
  moves: [Move],
) -> Bool {
  every move in moves {
    any jumps.jump(terms, score, signal, crossed, made) returned found {
      identical(terms, lowered.terms)
        and lowered.values.get(@formula.score) == score
        and signal == @signal
        and crossed == crossings
        and made == move
        and (found is not some(jump) or @is_harmless(jump))
    }
  }
}

// Once it has begun, working out the terms for a slope, a step or a jump can't stop.
pub fn has_work_for(lowered: Lowered) -> Bool {
  Work.left() > steps_to_begin * lowered.terms.all.size
}

fn unbounded(measure: Measure) -> Finding {
  Finding { measure, range: interval.everything, conditions: [] }
}

fn Study.out_of_work(self, measure: Measure) -> Verdict {
  :undecided(:unsettled(@formula.nodes[@formula.score].span, unbounded(measure)))
}

// What `Study.decide` claims of its verdict.
pub spec fn Study.accepts(self, verdict: Verdict) -> Bool {
  verdict.is_about(@formula, @signal)
    and (not verdict.is_proved_by_steps()
      or not @formula.is_rational()
      or (@formula.signals[@signal].is_whole and has_right_steps(@formula, @signal, @direction)))
}

pub fn Study.decide(self, lowered: Lowered) -> Verdict {
  claim if lowered.is_true_to(@formula) and result.is_proved_by_steps() {
    @formula.signals[@signal].is_whole and has_right_steps(@formula, @signal, @direction)
  }

  // Slopes alone never make a proof.
  claim if result is :proved(_)
      and @formula.signals[@signal].low != @formula.signals[@signal].high {
    (@formula.signals[@signal].is_whole and Study.check_steps returned :proved(_))
      or (Study.check_rate returned :proved(_) and Study.check_jumps returned :proved(_))
  }

  claim result.is_about(@formula, @signal)

  declared = @formula.signals[@signal]
  if declared.low == declared.high { return :proved([]) }
  if not declared.is_whole { return @check_slopes_and_jumps(lowered) }

  // Either way to check it may get stuck where the other is quick, so both get a short try first.
  if @effort > short_effort {
    verdict = Study { ..self, effort: short_effort }.check_whole(lowered)
    if verdict is not :undecided(_) { return verdict }
  }

  @check_whole(lowered)
}

fn Study.check_whole(self, lowered: Lowered) -> Verdict {
  claim if lowered.is_true_to(@formula) and result.is_proved_by_steps() {
    has_right_steps(@formula, @signal, @direction)
  }

  claim result.is_about(@formula, @signal)

  by_steps = @check_steps(lowered)
  if by_steps is :undecided(_)
      and has_work_for(lowered)
      and @check_without_gaps(lowered.layers) is some(verdict)
      and verdict is not :undecided(_) {
    return verdict
  }

  by_steps
}

// Compares each value of a whole signal with the next, which covers any thresholds between them.
fn Study.check_steps(self, given: Lowered) -> Verdict {
  claim if given.is_true_to(@formula) and result is :proved(_) {
    has_right_steps(@formula, @signal, @direction)
  }

  claim result.is_about(@formula, @signal)

  if not has_work_for(given) { return @out_of_work(:step) }
  Work.spend(40 * given.terms.all.size)
  var lowered = copy given
  steps = changes_of(edit lowered.terms, lowered.values, :nothing, :step_up(@signal))
  declared = @formula.signals[@signal]
  starts = Range { low: declared.low, high: declared.high.minus(fraction.one) }
  region = Region.declared(lowered.terms).with_range(@signal, starts)
  spec stepped = lowered.terms
  verdict = @check_rate(edit lowered, :step, steps, region)
  proof if given.is_true_to(@formula) and verdict is :proved(_) {
    steps_are_right(self, given, stepped, steps, region)
  }

  verdict
}

// Treats a whole signal as if it took the values in between too, which is sometimes easier to
// prove. Returns none if those may have no score.
fn Study.check_without_gaps(self, chosen: Set<NodeId>) -> Verdict? {
  claim if result is some(verdict) { not verdict.is_proved_by_steps() }
  claim if result is some(verdict) { verdict.is_about(@formula, @signal) }

  var relaxed: Formula = copy @formula
  relaxed.signals[@signal].is_whole = false
  lowered = lowering.lower(relaxed, chosen)
  if divisions.find_hazard(relaxed, lowered, @effort) is none {
    @check_slopes_and_jumps(lowered)
  } else {
    none
  }
}

fn Study.check_slopes_and_jumps(self, given: Lowered) -> Verdict {
  claim result.is_about(@formula, @signal), not result.is_proved_by_steps()

  // The slope is checked on all of the declared ranges, and no crossing is dropped.
  claim before Study.check_rate(_, _, _, _, region) {
    any Region.declared(_) returned all { identical(all, region) }
  }

  claim before Study.check_jumps(_, _, all, _) { jumps.crossings returned all }

  if not has_work_for(given) { return @out_of_work(:slope) }
  Work.spend(40 * given.terms.all.size)
  var lowered = copy given
  slopes = slopes_of(edit lowered.terms, lowered.values, @signal)
  verdict = @check_rate(edit lowered, :slope, slopes, Region.declared(lowered.terms))
  crossings = jumps.crossings(edit lowered.terms, lowered.values[@formula.score], @signal)
  @check_jumps(lowered, crossings, verdict)
}

// Adds to the verdict on the slopes.
fn Study.check_jumps(
  self,
  lowered: Lowered,
  crossings: [Crossing],
  take slopes: Verdict,
) -> Verdict {
  claim if slopes.is_about(@formula, @signal) { result.is_about(@formula, @signal) }
  claim if result.is_proved_by_steps() { slopes.is_proved_by_steps() }

  // There's no proof unless every way to cross every threshold is harmless.
  claim if result is :proved(_) {
    slopes is :proved(_)
      and every i in 0..crossings.size { @crosses_harmlessly(lowered, crossings[..=i], Move.all) }
  }

  spec has_right_slopes = slopes is :proved(_)
  copies = thresholds.used_copies(@formula, lowered)
  var verdict = slopes, measured = Set<Span>(), mixed = Set<Span>()
  for i, crossing in crossings {
    // A proof only survives while every crossing so far is harmless.
    invariant if verdict is :proved(_) {
      has_right_slopes
        and every j in 0..i { @crosses_harmlessly(lowered, crossings[..=j], Move.all) }
    }

    for done, move in Move.all {
      invariant if verdict is :proved(_) {
        has_right_slopes
          and @crosses_harmlessly(lowered, crossings[..=i], Move.all[..done])
          and every j in 0..i { @crosses_harmlessly(lowered, crossings[..=j], Move.all) }
      }

      if verdict is :reversed(_) { return verdict }
      threshold = copies[crossing.test][0].threshold
      if not has_work_for(lowered) {
        doubt: Doubt = :unsettled_jump(threshold, unbounded(:jump(threshold.span)))
        return verdict.and_also(:undecided(doubt)).merged(mixed)
      }

      jump = jumps.jump(
        lowered.terms,
        lowered.values[@formula.score],
        @signal,
        crossings[..=i],
        move,
      ) else continue
      checked = @check_jump(jump, threshold)
      if checked is not :proved([]) and not measured.add(threshold.span) {
        _ = mixed.add(threshold.span)
      }

      verdict = verdict.and_also(checked)
    }
  }

  verdict.merged(mixed)
}

// `rates` has the slope or the step of each expression's term.
fn Study.check_rate(
  self,
  edit lowered: Lowered,
  measure: Measure,
  rates: Image,
  region: Region,
) -> Verdict {
  claim measure == :step or not result.is_proved_by_steps()

  // The score's rate has the right sign throughout the region. A slope may skip some lone values.
  claim if result is :proved(_) {
    @formula.score < old lowered.values.size
      and rates.get((old lowered.values)[@formula.score]) is some(rate)
      and if measure == :slope {
        @is_nearly_right(old lowered.terms, rate, region)
      } else {
        @is_right(old lowered.terms, rate, region, no_values())
      }
  }

  claim result.is_about(@formula, @signal)

  rate = rates[lowered.values[@formula.score]]
  spec before = lowered.terms
  goal = @toward_goal(edit lowered.terms, rate)
  question = Question { goal, region, moving: @signal, skips_lone_values: measure == :slope }
  match @ask(lowered.terms, question) {
    :holds(pieces) => {
      proof goal_is_met(self, before, rate, lowered.terms, question)
      :proved(@findings(lowered.terms, measure, pieces, region))
    }
    :refuted(found) => :reversed(found)
    :too_long => :undecided(:too_long)
    :undecided(piece) => {
      expression = doubtful_expression(@formula, lowered, rates, piece.region)
      :undecided(:unsettled(expression, @finding(lowered.terms, measure, piece, region)))
    }
  }
}

fn Study.check_jump(self, take jump: Jump, threshold: Threshold) -> Verdict {
  claim not result.is_proved_by_steps()
  claim if result is :proved(_) { @is_harmless(jump) }
  claim result.is_about(@formula, @signal)

  var Jump { terms, region, size, risk } = take jump
  limit: Verdict = match @ask(terms, Question { goal: risk, region, moving: @signal }) {
    :holds(_) => :proved([])
    :refuted(found) => return :reversed(found)
    :undecided(_) => :undecided(:no_limit(threshold))
    :too_long => :undecided(:too_long)
  }

  spec before = terms
  goal = @toward_goal(edit terms, size)
  question = Question { goal, region, moving: @signal }
  measure: Measure = :jump(threshold.span)
  (verdict, pieces): (Verdict, List<Piece>) = match @ask(terms, question) {
    :holds(all) => {
      proof goal_is_met(self, before, size, terms, question)
      (:proved(@findings(terms, measure, all, region)), all)
    }
    :refuted(found) => return :reversed(found)
    :too_long => (:undecided(:too_long), [])
    :undecided(piece) =>
      (:undecided(:unsettled_jump(threshold, @finding(terms, measure, piece, region))), [piece])
  }

  // A finding's conditions can't say which side a tie chose.
  is_mixed = pieces.any(piece => piece.region.narrows_a_tie(terms, region))
  limit.and_also(if is_mixed { verdict.merged(Set.of([threshold.span])) } else { verdict })
}

// Moves a doubt about a jump to the copy of its threshold that causes it.
pub fn Study.at_its_cause(self, lowered: Lowered, take doubt: Doubt) -> Doubt {
  :no_limit(first) | :unsettled_jump(first, _) = doubt else return doubt
  cause = thresholds.first_cause(
    @formula,
    thresholds.used_copies(@formula, lowered)[lowered.tests[first]],
    trimmed => @has_doubtful_jump(trimmed, first, is_about_limit: doubt is :no_limit(_)),
  )

  :unsettled_jump(_, finding) = doubt else return :no_limit(cause)
  :unsettled_jump(cause, Finding { ..finding, measure: :jump(cause.span) })
}

// Whether some way to cross a threshold of another formula leaves its limit in doubt, or else its
// size.
fn Study.has_doubtful_jump(
  self,
  formula: Formula,
  threshold: Threshold,
  is_about_limit: Bool,
) -> Bool {
  var lowered = lowering.lower(formula)
  score = lowered.values[formula.score]
  crossings = jumps.crossings(edit lowered.terms, score, @signal)
  at = crossings.find_where(each => each.test == lowered.tests[threshold]) else return false
  Move.all.any(move => {
    if not has_work_for(lowered) { return true }
    var Jump { terms, region, size, risk } =
      jumps.jump(lowered.terms, score, @signal, crossings[..=at], move) else return false
    goal = if is_about_limit { risk } else { @toward_goal(edit terms, size) }
    not search.holds(terms, Question { goal, region, moving: @signal }, @effort)
  })
}

fn Study.ask(self, terms: Terms, question: Question) -> Answer<Counterexample> {
  claim if result is :holds(_) { question.is_true(terms) }
  claim if result is :refuted(found) { found.is_about(@formula, @signal) }

  search(
    terms,
    question,
    @effort,
    (lead, digits) => counterexample.near(@formula, @signal, lead, digits),
  )
}

// Turns a change in the score into a term that mustn't be negative.
fn Study.toward_goal(self, edit terms: Terms, change: TermId) -> TermId {
  claim terms.includes(old terms), @is_goal(result, change, terms)

  if @direction == :increasing { change } else { terms.negated(change) }
}

fn Study.findings(
  self,
  terms: Terms,
  measure: Measure,
  pieces: [Piece],
  whole_region: Region,
) -> List<Finding> {
  claim every each in result { each.measure == measure }

  var listed = List<Finding>()
  for piece in pieces {
    // With no work left to describe the pieces, one bound has to do for them all.
    if work.is_spent() {
      everywhere = Piece { region: whole_region, range: region.signs_of([:at, :above]) }
      return [@finding(terms, measure, everywhere, whole_region)]
    }

    listed.push(@finding(terms, measure, piece, whole_region))
  }

  listed
}

fn Study.finding(
  self,
  terms: Terms,
  measure: Measure,
  piece: Piece,
  whole_region: Region,
) -> Finding {
  range = if @direction == :increasing { piece.range } else { piece.range.negated() }
  Finding {
    measure,
    range: wording.printable(range),
    conditions: wording.conditions(terms, piece.region, whole_region, @formula.own_names),
  }
}

// The innermost expression on a path from the score whose rate may have either sign.
fn doubtful_expression(formula: Formula, lowered: Lowered, rates: Image, region: Region) -> Span {
  var id = formula.score
  var within = Bounds.within(lowered.terms, region) else return formula.nodes[id].span
  loop {
    expression = formula.nodes[id].expression
    var operands = expression.operands()
    if expression is :branch(_, yes, no) {
      taken = within.possible_arms(lowered.terms.all[lowered.values[id]])
      operands = [yes, no].filter(
        arm => taken.has(lowered.values[arm]) or lowered.values[arm] == lowered.values[id]
      )
    }

    inner =
      operands.first_where(operand => within.of(rates[lowered.values[operand]]).has_both_signs())
    if work.is_spent() { return formula.nodes[id].span }
    id = inner else return formula.nodes[id].span
  }
}
