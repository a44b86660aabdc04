// Tries each question briefly as the formula stands, which settles most. It then takes the formula
// in layers, and last gives the plain way all of its work. A doubt always comes from that last try.
part of analysis

// A higher effort doesn't make this longer, since that would only put the layers off.
inline fn briefly<T>(formula: Formula, job: fn() -> T) -> T {
  work.within(min(Work.left(), work.steps_for(work.usual_effort, formula.token_count)) / 32, job)
}

fn check_divisions(
  formula: Formula,
  lowered: Lowered,
  effort: Int,
  edit plain: Pool,
  edit layered: Pool,
) -> Hazard? {
  claim if lowered.is_true_to(formula) and result is none { formula.always_has_a_score() }
  claim if formula.is_rational() and result is some(:no_value(_, page)) {
    formula.exact_score(exact(page)) is none
  }

  quick = plain.run(() => briefly(formula, () => divisions.find_hazard(formula, lowered, effort)))
  if quick is none or quick is some(:no_value(_, _)) { return quick }
  if layered.run(() => is_safe_by_layers(formula, lowered, effort)) { return none }
  plain.run(() => divisions.find_hazard(formula, lowered, effort))
}

fn is_safe_by_layers(formula: Formula, lowered: Lowered, effort: Int) -> Bool {
  claim if formula.is_rational() and result { formula.always_has_a_score() }

  for chosen in layers.choices(formula, lowered) {
    if not has_work_for(lowered) { break }
    hazard = work.within(work.most(), () => {
      divisions.find_hazard(formula, lowering.lower(formula, chosen), effort)
    })

    if hazard is none { return true }
  }

  false
}

// What `Study.decide` claims of its verdict.
spec fn Study.accepts(self, verdict: Verdict) -> Bool {
  verdict.is_about(@formula, @signal)
    and (not verdict.is_proved_by_steps()
      or not @formula.is_rational()
      or (@formula.signals[@signal].is_whole and has_right_steps(@formula, @signal, @direction)))
}

fn Study.answer(self, lowered: Lowered, edit plain: Pool, edit layered: Pool) -> Verdict {
  claim result.is_about(@formula, @signal)
  claim if lowered.is_true_to(@formula) and @signal < @formula.signals.size { @accepts(result) }

  quick = plain.run(() => briefly(@formula, () => @decide(lowered)))
  if quick is not :undecided(_) { return quick }
  if layered.run(() => @decide_by_layers(lowered)) is some(verdict) { return verdict }
  plain.run(() => {
    verdict = @decide(lowered)
    if verdict is :undecided(doubt) { :undecided(@at_its_cause(lowered, doubt)) } else { verdict }
  })
}

// A choice of layers that works tends to need few regions, so each gets short tries first.
fn Study.decide_by_layers(self, lowered: Lowered) -> Verdict? {
  claim if result is some(verdict) { @accepts(verdict) }

  if not has_work_for(lowered) { return none }
  choices = layers.choices(@formula, lowered)
  for effort in [1, short_effort].filter(each => each < @effort) + [@effort] {
    for chosen in choices {
      if not has_work_for(lowered) { return none }
      verdict = work.within(Work.left() / max(choices.size, 2), () => {
        Study { ..self, effort }.decide(lowering.lower(@formula, chosen))
      })

      if verdict is not :undecided(_) { return verdict }
    }
  }

  none
}

// A reversal may be too narrow for a few small values to show, so it's also searched for in the
// usual way on shorter ranges. A proof there says nothing of the whole.
fn Study.try_small_values(self) -> Counterexample? {
  claim if result is some(found) { found.is_about(@formula, @signal) }

  // A higher effort only brings more work, since the combinations of many signals never run out.
  effort = min(@effort, work.usual_effort)
  plain =
    work.within(Work.left() / 3 * 2, () => small_values.find_reversal(@formula, @signal, effort))
  if plain is not none { return plain }
  for reach in [100, 10] {
    if work.is_spent() { break }
    near = small_values.cut_down(@formula, reach) else continue
    verdict = work.within(
      Work.left() / 2,
      () => Study { ..self, formula: near, effort }.decide(lowering.lower(near)),
    )
    if verdict is :reversed(found) {
      return counterexample.between(@formula, @signal, found.lower.page, found.higher.page[@signal])
    }
  }

  none
}
