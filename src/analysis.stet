// Checks a formula's divisions, and then gives each signal that has a direction its verdict.
import ./budget { Budget, as_first_try }
import ./divisions { Hazard }
import ./formula { Direction, Formula, exact }
import ./layers
import ./lowering { Lowered }
import ./small_values
import ./study { Study, has_work_for, short_effort, steps_add_up }
import ./verdicts { Verdict }
import ./work { Pool, Work }

part attempts

pub data Outcome { signal: Size, direction: Direction, verdict: Verdict }
pub data Analysis { hazard: Hazard?, outcomes: List<Outcome> }

// `effort` is how many regions may be examined for each slope, jump or division. It also sets the
// budget for all of them, unless one is given.
pub fn analyze(formula: Formula, effort: Int, given: Budget? = none) -> Analysis {
  // The claims that are about a page's score only cover a rational formula. The rest cover all.

  // A signal that's proved step by step never moves any page's score the wrong way. For a proof by
  // slopes and jumps, `Study.decide` has the part that's proved.
  claim every outcome in result.outcomes {
    if formula.is_rational() and outcome.verdict.is_proved_by_steps() {
      formula.keeps_direction(outcome.signal, outcome.direction)
    }
  }

  // A signal is only called proved if `Study.decide` proved it.
  claim every outcome in result.outcomes {
    outcome.verdict is not :proved(_)
      or any Study.decide(study, _) returned :proved(_) {
        study.signal == outcome.signal and study.direction == outcome.direction
      }
  }

  // Nothing is called proved while a division, a logarithm or a root is in doubt.
  claim if result.hazard is not none {
    every outcome in result.outcomes { outcome.verdict is not :proved(_) }
  }

  // If no division is in doubt, no page divides by zero. A page that's said to really does.
  claim if formula.is_rational() and result.hazard is none { formula.always_has_a_score() }
  claim if formula.is_rational() and result.hazard is some(:no_value(_, page)) {
    formula.exact_score(exact(page)) is none
  }

  // No signal that has a direction is left out.
  claim every signal, declared in formula.signals {
    declared.direction is none or any outcome in result.outcomes {
      outcome.signal == signal and outcome.direction == declared.direction
    }
  }

  // No signal has two verdicts, and they're in the order of the declarations.
  claim every j in 0..result.outcomes.size {
    every i in 0..j { result.outcomes[i].signal < result.outcomes[j].signal }
  }

  // Each verdict is on a declared direction, and a counterexample is for that signal and formula.
  claim every outcome in result.outcomes {
    outcome.signal < formula.signals.size
      and formula.signals[outcome.signal].direction == outcome.direction
      and outcome.verdict.is_about(formula, outcome.signal)
  }

  jobs = 1 + formula.signals.count(each => each.direction is not none)
  budget = given else Budget.of(formula, effort)
  var plain = Pool(budget.plain, jobs), layered = Pool(budget.layered, jobs)
  var small = Pool(budget.small, jobs)
  lowered = plain.run(() => lowering.lower(formula))
  hazard = check_divisions(formula, lowered, effort, edit plain, edit layered)
  var outcomes = List<Outcome>()
  for signal, declared in formula.signals {
    direction = declared.direction else continue
    study = Study { formula, signal, direction, effort }
    var verdict = answer(study, lowered, edit plain, edit layered)
    if verdict is :undecided(_)
        and small.run(() => small_values.find_reversal(study)) is some(found) {
      verdict = :reversed(found)
    }

    if verdict is :proved(_) and hazard is some(found) {
      verdict = :undecided(:no_score(found.site()))
    }

    proof if formula.is_rational() and verdict.is_proved_by_steps() {
      steps_add_up(formula, signal, direction)
    }

    outcomes.push(Outcome { signal, direction, verdict })
  }

  Analysis { hazard, outcomes }
}
