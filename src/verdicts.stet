// What can be said of one signal: a proof, a counterexample or a doubt.
import ./counterexample { Counterexample }
import ./divisions { Site }
import ./formula { Formula, Span, Threshold }
import ./interval { Interval }

// A step is the change in the score when a whole signal goes up by one.
pub type Measure = slope | step | jump(threshold: Span)

// Bounds on how the score moves as the signal rises, on the pages that meet the conditions.
pub data Finding { measure: Measure, range: Interval, conditions: List<Text> }

pub type Doubt =
  | unsettled(expression: Span, Finding)
  | unsettled_jump(Threshold, Finding)
  | no_limit(Threshold)  // A branch may have no value at this threshold, which it nears.
  | no_score(Site)
  | too_long

pub type Verdict = proved(List<Finding>) | reversed(Counterexample) | undecided(Doubt)

pub spec fn Verdict.is_about(self, formula: Formula, signal: Size) -> Bool {
  self is not :reversed(found) or found.is_about(formula, signal)
}

// The report gives this proof as "the change for a step of 1".
pub spec fn Verdict.is_proved_by_steps(self) -> Bool {
  self is :proved(findings) and any finding in findings { finding.measure == :step }
}

// Both have to be proved. A counterexample outranks a doubt.
pub fn Verdict.and_also(take self, take other: Verdict) -> Verdict {
  claim if result is :reversed(_) { identical(result, self) or identical(result, other) }
  claim (result is :proved(_)) == (self is :proved(_) and other is :proved(_))
  claim if result.is_proved_by_steps() { @is_proved_by_steps() or other.is_proved_by_steps() }

  match (self, other) {
    (:proved(first), :proved(second)) => :proved(first + second)
    (:proved(_), _) | (:undecided(_), :reversed(_)) => other
    else => self
  }
}

// A finding doesn't say which way its threshold is crossed. So if one of these has several jumps,
// it gets one finding that covers them all, in place of some that would contradict each other.
pub fn Verdict.merged(take self, spans: Set<Span>) -> Verdict {
  claim if result is :reversed(_) { identical(result, self) }
  claim (result is :proved(_)) == (self is :proved(_))
  claim if result.is_proved_by_steps() { @is_proved_by_steps() }

  match self {
    :proved(findings) => :proved(merge(findings, spans))
    :undecided(:unsettled_jump(threshold, finding)) if finding.is_at_one_of(spans) =>
      :undecided(:unsettled_jump(threshold, Finding { ..finding, range: interval.everything }))
    else => self
  }
}

fn merge(findings: [Finding], spans: Set<Span>) -> List<Finding> {
  claim every each in result {
    any finding in findings { finding.measure == each.measure }
  }

  var merged = List<Finding>(), places = Map<Measure, Size>()
  for finding in findings {
    if not finding.is_at_one_of(spans) {
      merged.push(finding)
    } else if places.get(finding.measure) is some(place) {
      merged[place].range = merged[place].range.union(finding.range)
    } else {
      places[finding.measure] = merged.size
      merged.push(Finding { ..finding, conditions: [] })
    }
  }

  merged
}

fn Finding.is_at_one_of(self, spans: Set<Span>) -> Bool {
  @measure is :jump(threshold) and spans.has(threshold)
}
