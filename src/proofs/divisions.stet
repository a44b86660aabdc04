// A page with no score reaches some division by zero, so it's enough to rule each of those out.
part of divisions

// Working out the node `id` reaches this division, whose operands have values and whose divisor is
// zero.
spec fn fails_at(given: Formula, id: Int, division: Int, page: ExactPage) -> Bool {
  opaque

  decreases id
  claim if result { division <= id }

  if not (0 <= id < given.nodes.size and given.has_parts_of(given.nodes[id].expression, id)) {
    return false
  }

  match given.nodes[id].expression {
    :number(_) | :signal(_) => false
    :negate(a) | :power(a, _) | :call(_, a) | :lookup(_, a) => fails_at(given, a, division, page)
    :binary(operator, a, b) => (id == division
        and operator == :divide
        and given.worth(b, page) == number.zero())
      or fails_at(given, a, division, page)
      or fails_at(given, b, division, page)
    :branch(threshold, yes, no) => fails_at(given, threshold.left, division, page)
      or fails_at(given, threshold.right, division, page)
      or (given.worth(threshold.left, page) is some(x)
        and given.worth(threshold.right, page) is some(y)
        and fails_at(
          given,
          if threshold.relation.is_true(x, y) { yes } else { no },
          division,
          page,
        ))
  }
}

spec fn is_safe(given: Formula, division: Int) -> Bool {
  every page: ExactPage {
    if given.admits(page) { not fails_at(given, given.score, division, page) }
  }
}

proof fn failure_is_a_division(given: Formula, id: Int, division: Int, page: ExactPage) {
  require fails_at(given, id, division, page)
  decreases id
  claim 0 <= division < given.nodes.size
    and given.nodes[division].expression is :binary(:divide, _, b)
    and b < division
    and given.worth(b, page) == number.zero()

  prove every a in 0..id {
    if fails_at(given, a, division, page) {
      0 <= division < given.nodes.size
        and given.nodes[division].expression is :binary(:divide, _, b)
        and b < division
        and given.worth(b, page) == number.zero()
    }
  } by {
    failure_is_a_division(given, a, division, page)
  }
}

proof fn only_divisions_fail(given: Formula, id: Int) {
  require 0 <= id < given.nodes.size, given.nodes[id].expression is not :binary(:divide, _, _)
  claim is_safe(given, id)

  prove every page: ExactPage { not fails_at(given, given.score, id, page) } by {
    failure_is_a_division(given, given.score, id, page)
  }
}

proof fn is_safe_by_bounds(given: Formula, lowered: Lowered, id: Int, range: Interval) {
  require lowered.is_true_to(given), 0 <= id < given.nodes.size, not range.has(number.zero())
  require given.nodes[id].expression is :binary(:divide, _, divisor) and every w: World {
    if lowered.terms.is_page(w)
        and is_declared(given, w)
        and w.of(lowered.values[divisor]) is some(x) {
      range.has(x)
    }
  }

  claim is_safe(given, id)

  prove every page: ExactPage {
    if given.admits(page) { not fails_at(given, given.score, id, page) }
  } by {
    failure_is_a_division(given, given.score, id, page)
    prove is_declared(given, world_of(given, lowered, lowered.terms, page, false))
  }
}

spec fn is_declared(given: Formula, w: World) -> Bool {
  every i, signal in given.signals {
    w.at(i).is_between(signal.low.number(), signal.high.number())
  }
}

proof fn has_a_worth(given: Formula, id: Int, page: ExactPage) {
  require given.is_rational()
  require given.is_formed(), page.values.size == given.signals.size, 0 <= id < given.nodes.size
  require every division in 0..given.nodes.size { not fails_at(given, id, division, page) }
  decreases id
  claim given.worth(id, page) is not none

  prove every a in 0..id {
    if every division in 0..given.nodes.size { not fails_at(given, a, division, page) } {
      given.worth(a, page) is not none
    }
  } by {
    has_a_worth(given, a, page)
  }

  prove not fails_at(given, id, id, page)
}

proof fn all_are_safe(given: Formula) {
  require given.is_rational()
  require given.is_formed(), every id in 0..given.nodes.size { is_safe(given, id) }
  claim given.always_has_a_score()

  prove every page: ExactPage {
    if given.admits(page) { given.exact_score(page) is not none }
  } by {
    has_a_worth(given, given.score, page)
  }
}

// Each of the formula's terms has a value, which is its node's if that has one.
spec fn is_total_on(given: Formula, values: [TermId], page: ExactPage, w: World) -> Bool {
  values.size == given.nodes.size
    and has_worths(values, given, page, w)
    and every id in values { w.defines(id) }
}

spec fn is_risk(
  given: Formula,
  id: Int,
  division: Int,
  risk: TermId,
  page: ExactPage,
  w: World,
) -> Bool {
  w.of(risk) is some(x)
    and x.is_at_most(number.zero())
    and (not fails_at(given, id, division, page) or x.is_below(number.zero()))
}

spec fn are_risks(
  given: Formula,
  division: Int,
  risks: [TermId],
  page: ExactPage,
  w: World,
) -> Bool {
  every id, risk in risks { is_risk(given, id, division, risk, page, w) }
}

spec fn are_not_positive(parts: [TermId], w: World) -> Bool {
  every id in parts { w.of(id) is some(x) and x.is_at_most(number.zero()) }
}

spec fn has_a_negative(parts: [TermId], w: World) -> Bool {
  any id in parts { w.number(id).is_below(number.zero()) }
}

proof fn risks_add_up(parts: [TermId], w: World) {
  require are_not_positive(parts, w)

  spec total = terms.total_of(parts, w)
  claim total.is_at_most(number.zero()),
    not has_a_negative(parts, w) or total.is_below(number.zero())

  if parts.last() is some(last) {
    front = parts[..parts.size - 1]
    risks_add_up(front, w)
    number.sums_keep_order(terms.total_of(front, w), number.zero(), w.number(last), number.zero())
  }
}
