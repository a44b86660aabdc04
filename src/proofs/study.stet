// From a search's answer to the direction of a whole signal.
part of study

spec fn Study.is_goal(self, goal: TermId, change: TermId, terms: Terms) -> Bool {
  every w: World {
    if terms.fits(w) and w.of(change) is some(x) {
      w.of(goal) == if @direction == :increasing { x } else { x.negated() }
    }
  }
}

proof fn goal_is_met(
  study: Study,
  earlier: Terms,
  change: TermId,
  later: Terms,
  question: Question,
) {
  require later.includes(earlier), study.is_goal(question.goal, change, later)
  require question.is_true(later), question.moving == study.signal
  claim study.is_nearly_right(earlier, change, question.region)
  claim question.skips_lone_values or study.is_right(earlier, change, question.region, no_values())

  prove every lone: LoneValues {
    if question.is_true_except(lone, later) {
      study.is_right(
        earlier,
        change,
        question.region,
        if question.skips_lone_values { lone } else { no_values() },
      )
    }
  } by {
    goal_is_met_except(study, earlier, change, later, question, lone)
  }
}

proof fn goal_is_met_except(
  study: Study,
  earlier: Terms,
  change: TermId,
  later: Terms,
  question: Question,
  lone: LoneValues,
) {
  require later.includes(earlier), study.is_goal(question.goal, change, later)
  require question.is_true_except(lone, later), question.moving == study.signal

  spec skipped = if question.skips_lone_values { lone } else { no_values() }
  claim study.is_right(earlier, change, question.region, skipped)

  prove every w: World {
    if earlier.is_page(w)
        and question.region.has(w)
        and not skipped.all.has(w.at(study.signal))
        and w.of(change) is some(x) {
      study.direction.permits(number.zero(), x)
    }
  } by {
    v = later.extended(earlier, w)
    prove question.region.has(v), question.asks_of(v, later)
    number.negation(w.number(change))
  }
}

spec fn step_up(page: ExactPage, signal: Size) -> ExactPage {
  page.with_value(signal, (page.values.get(signal) else number.zero()).plus(number.one()))
}

spec fn is_right_step(given: Formula, signal: Size, direction: Direction, page: ExactPage) -> Bool {
  next = step_up(page, signal)
  if given.admits(page)
      and given.admits(next)
      and given.exact_score(page) is some(from)
      and given.exact_score(next) is some(to) {
    direction.permits(from, to)
  } else {
    true
  }
}

pub spec fn has_right_steps(given: Formula, signal: Size, direction: Direction) -> Bool {
  opaque
  every page: ExactPage { is_right_step(given, signal, direction, page) }
}

proof fn steps_are_right(
  study: Study,
  lowered: Lowered,
  stepped: Terms,
  steps: Image,
  region: Region,
) {
  spec given = study.formula

  require lowered.is_true_to(given),
    stepped.includes(lowered.terms),
    study.signal < given.signals.size
  require steps.get(lowered.values[given.score]) is some(step)
    and study.is_right(stepped, step, region, no_values())
  require every w: World {
    every next: World {
      if are_compared(stepped, :nothing, w, :step_up(study.signal), next)
          and lowered.terms.has_true_curves(w, next) {
        are_changes(steps, w, next)
      }
    }
  }

  require every w: World {
    if (every i, each in given.signals {
      w.at(i).is_between(each.low.number(), each.high.number())
    })
        and w.at(study.signal)
          .is_at_most(given.signals[study.signal].high.number().minus(number.one())) {
      region.has(w)
    }
  }

  claim has_right_steps(given, study.signal, study.direction)

  prove every page: ExactPage { is_right_step(given, study.signal, study.direction, page) } by {
    raised = step_up(page, study.signal)
    if given.admits(page) and given.admits(raised) {
      (w, next) = (
        world_of(given, lowered, stepped, page, false),
        world_of(given, lowered, stepped, raised, false),
      )
      (score, x) = (lowered.values[given.score], page.values[study.signal])
      prove are_compared(stepped, :nothing, w, :step_up(study.signal), next),
        lowered.terms.has_true_curves(w, next)
      prove region.has(w) by {
        number.cancels(x, number.one())
        number.adding_keeps_order(
          x.plus(number.one()),
          given.signals[study.signal].high.number(),
          number.one().negated(),
        )
      }

      number.cancels(next.number(score), w.number(score))
    }
  }
}

pub proof fn steps_add_up(given: Formula, signal: Size, direction: Direction) {
  require signal < given.signals.size, given.signals[signal].is_whole
  require given.always_has_a_score(), has_right_steps(given, signal, direction)
  claim given.keeps_direction(signal, direction)

  prove every page: ExactPage {
    every value: Number {
      raised = page.with_value(signal, value)
      if signal < page.values.size
          and page.values[signal].is_at_most(value)
          and given.admits(page)
          and given.admits(raised) {
        given.exact_score(page) is some(from)
          and given.exact_score(raised) is some(to)
          and direction.permits(from, to)
      }
    }
  } by {
    walk_up(given, signal, direction, page, value)
  }
}

proof fn walk_up(
  given: Formula,
  signal: Size,
  direction: Direction,
  page: ExactPage,
  value: Number,
) {
  require signal < given.signals.size, given.signals[signal].is_whole
  require given.always_has_a_score(), has_right_steps(given, signal, direction)
  require given.admits(page),
    given.signals[signal].admits(value),
    page.values[signal].is_at_most(value)
  decreases value.floor() - page.values[signal].floor()
  claim given.exact_score(page) is some(from)
    and given.exact_score(page.with_value(signal, value)) is some(to)
    and direction.permits(from, to)

  (start, next) = (page.values[signal], step_up(page, signal))
  prove given.signals[signal].admits(start)
  if start == value {} else {
    n = start.floor()
    number.wholes(n, 1)
    number.wholes(n, n + 1)
    number.wholes(n + 1, value.floor())
    number.is_whole(n + 1)
    prove is_right_step(given, signal, direction, page)
    prove next.with_value(signal, value) == page.with_value(signal, value)
    walk_up(given, signal, direction, next, value)
  }
}
