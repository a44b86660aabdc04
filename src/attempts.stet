// Tries each question briefly as the formula stands, which settles most. It then takes the formula
// in layers, and last gives the plain way all of its work. A doubt always comes from that last try.
part of analysis

fn check_divisions(
  formula: Formula,
  lowered: Lowered,
  effort: Int,
  edit plain: Pool,
  edit layered: Pool,
) -> Hazard? {
  claim if lowered.is_true_to(formula) and result is none { formula.always_has_a_score() }
  claim if formula.is_rational() and result is some(:no_value(_, page)) {
    formula.exact_score(exact(page)) is none
  }

  quick =
    plain.run(() => as_first_try(formula, () => divisions.find_hazard(formula, lowered, effort)))
  if quick is none or quick is some(:no_value(_, _)) { return quick }
  if layered.run(() => is_safe_by_layers(formula, lowered, effort)) { return none }
  plain.run(() => divisions.find_hazard(formula, lowered, effort))
}

fn is_safe_by_layers(formula: Formula, lowered: Lowered, effort: Int) -> Bool {
  claim if formula.is_rational() and result { formula.always_has_a_score() }

  for chosen in layers.choices(formula, lowered) {
    if not has_work_for(lowered) { break }
    hazard = work.within(work.most(), () => {
      divisions.find_hazard(formula, lowering.lower(formula, chosen), effort)
    })

    if hazard is none { return true }
  }

  false
}

fn answer(study: Study, lowered: Lowered, edit plain: Pool, edit layered: Pool) -> Verdict {
  claim result.is_about(study.formula, study.signal)
  claim if lowered.is_true_to(study.formula) and study.signal < study.formula.signals.size {
    study.accepts(result)
  }

  quick = plain.run(() => as_first_try(study.formula, () => study.decide(lowered)))
  if quick is not :undecided(_) { return quick }
  if layered.run(() => decide_by_layers(study, lowered)) is some(verdict) { return verdict }
  plain.run(() => {
    verdict = study.decide(lowered)
    if verdict is :undecided(doubt) {
      :undecided(study.at_its_cause(lowered, doubt))
    } else {
      verdict
    }
  })
}

// A choice of layers that works tends to need few regions, so each gets short tries first.
fn decide_by_layers(study: Study, lowered: Lowered) -> Verdict? {
  claim if result is some(verdict) { study.accepts(verdict) }

  if not has_work_for(lowered) { return none }
  choices = layers.choices(study.formula, lowered)
  for effort in [1, short_effort].filter(each => each < study.effort) + [study.effort] {
    for chosen in choices {
      if not has_work_for(lowered) { return none }
      verdict = work.within(Work.left() / max(choices.size, 2), () => {
        Study { ..study, effort }.decide(lowering.lower(study.formula, chosen))
      })

      if verdict is not :undecided(_) { return verdict }
    }
  }

  none
}
