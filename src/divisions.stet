// Checks that a formula always has a value. It never divides by zero, and never takes a logarithm
// or a root that doesn't exist. Those are checked just as a division is, and count as divisions
// here.
import ./bounds { Bounds }
import ./changes { is_image, rewrite }
import ./estimates
import ./formula { ExactPage, Formula, NodeId, Page, Span, exact }
import ./fraction { Fraction, one }
import ./functions { Fault }
import ./interval { Interval }
import ./lowering { Lowered, has_worths, world_of }
import ./number { Number }
import ./region { Region }
import ./search { Lead, Question, search }
import ./terms { Arms, Side, TermId, Terms, zero }
import ./wording
import ./work { Work }
import ./world { World }

part proofs/divisions

// A division, a logarithm or a root.
pub data Site { span: Span, fault: Fault }

pub type Hazard = no_value(Site, Page) | undecided(Site, conditions: List<Text>) | too_long(Site)

pub fn Hazard.site(self) -> Site {
  match self {
    :no_value(site, _) | :undecided(site, _) | :too_long(site) => site
  }
}

fn site_of(formula: Formula, id: NodeId) -> Site {
  (fault, _) = formula.nodes[id].expression.fault() else panic("nothing else loses its value")
  Site { span: formula.nodes[id].span, fault }
}

// Returns none if every page in the declared ranges has a score.
pub fn find_hazard(formula: Formula, lowered: Lowered, effort: Int) -> Hazard? {
  claim if lowered.is_true_to(formula) and result is none { formula.always_has_a_score() }
  claim if formula.is_rational() and result is some(:no_value(_, page)) {
    formula.exact_score(exact(page)) is none
  }

  declared = Region.declared(lowered.terms)
  var everywhere = Bounds.within(lowered.terms, declared) else panic("no declared range is empty")
  var doubt: Hazard? = none
  for id, node in formula.nodes {
    invariant every w: World {
      if lowered.terms.is_page(w) and declared.has(w) { everywhere.covers(w) }
    }

    invariant if lowered.is_true_to(formula) and doubt is none {
      every earlier in 0..id { is_safe(formula, earlier) }
    }

    (fault, input) = node.expression.fault() else {
      proof if lowered.is_true_to(formula) { only_divisions_fail(formula, id) }
      continue
    }

    range = everywhere.of(lowered.values[input])
    if not fault.may_occur(range) {
      proof if lowered.is_true_to(formula) { is_safe_by_bounds(formula, lowered, id, range) }
      continue
    }

    hazard = check_division(formula, lowered, id, effort)
    if hazard is some(:no_value(_, _)) { return hazard }
    doubt = doubt else hazard
  }

  proof if lowered.is_true_to(formula) and doubt is none { all_are_safe(formula) }
  doubt
}

fn check_division(formula: Formula, lowered: Lowered, division: NodeId, effort: Int) -> Hazard? {
  claim if lowered.is_true_to(formula) and result is none { is_safe(formula, division) }
  claim if formula.is_rational() and result is some(:no_value(_, page)) {
    formula.exact_score(exact(page)) is none
  }

  if work.is_spent() { return :undecided(site_of(formula, division), []) }
  Work.spend(40 * lowered.terms.all.size + 50 * formula.nodes.size)
  declared = Region.declared(lowered.terms)
  var scratch = copy lowered
  risk = risk_of_division(formula, edit scratch, division)
  question = Question { goal: made_total(edit scratch.terms, risk), region: copy declared }
  match search(
    scratch.terms,
    question,
    effort,
    (lead, digits) => missing_value(formula, lead, digits),
  ) {
    :holds(_) => {
      prove every page: ExactPage {
        if lowered.is_true_to(formula) and formula.admits(page) {
          not fails_at(formula, formula.score, division, page)
        }
      } by {
        w = world_of(formula, lowered, scratch.terms, page, false)
        total = world_of(formula, lowered, scratch.terms, page, true)

        prove w.of(question.goal) == total.of(risk)
      }

      none
    }
    :refuted(hazard) => hazard
    :too_long => :too_long(site_of(formula, division))
    :undecided(piece) => :undecided(
      site_of(formula, division),
      wording.conditions(scratch.terms, piece.region, declared, formula.own_names),
    )
  }
}

// A *risk* is a term that's negative on the pages where a fault is reached and occurs, and is zero
// on the rest.
fn risk_of_fault(edit terms: Terms, fault: Fault, input: TermId) -> TermId {
  claim terms.includes(old terms)
  claim every w: World {
    if terms.fits(w) and w.of(input) is some(x) {
      w.of(result) is some(risk)
        and risk.is_at_most(number.zero())
        and (x != number.zero() or not fault.if_zero or risk.is_below(number.zero()))
    }
  }

  occurs = terms.constant(one.negated())
  terms.branch(input, Arms {
    below: if fault.if_negative { occurs } else { zero },
    at: if fault.if_zero { occurs } else { zero },
    above: zero,
  })
}

// A search only covers the pages where its goal is defined, so a risk mustn't divide by zero
// itself.
pub fn made_total(edit terms: Terms, risk: TermId) -> TermId {
  claim terms.includes(old terms)
  claim every w: World {
    every total: World {
      if terms.fits(w)
          and terms.fits(total)
          and (every i: Size { total.at(i) == w.at(i) })
          and total.of(risk) is some(x) {
        w.of(result) == x
      }
    }
  }

  rewrite(edit terms, [risk], :make_total)[risk]
}

// This follows the expressions, because their terms have been simplified and may have lost a
// division.
fn risk_of_division(formula: Formula, edit lowered: Lowered, division: NodeId) -> TermId {
  claim lowered.terms.includes(old lowered.terms)
  claim every w: World {
    every page: ExactPage {
      if lowered.terms.fits(w) and is_total_on(formula, old lowered.values, page, w) {
        is_risk(formula, formula.score, division, result, page, w)
      }
    }
  }

  var risks = List<TermId>()
  for id in 0..formula.nodes.size {
    invariant lowered.terms.includes(old lowered.terms),
      lowered.values == old lowered.values,
      risks.size == id
    invariant every w: World {
      every page: ExactPage {
        if lowered.terms.fits(w) and is_total_on(formula, lowered.values, page, w) {
          are_risks(formula, division, risks, page, w)
        }
      }
    }

    risks.push(risk_of_next(formula, edit lowered, division, risks))
  }

  risks[formula.score]
}

// The risk in the first node that `risks` doesn't have.
fn risk_of_next(
  formula: Formula,
  edit lowered: Lowered,
  division: NodeId,
  risks: [TermId],
) -> TermId {
  claim lowered.terms.includes(old lowered.terms), lowered.values == old lowered.values
  claim every w: World {
    every page: ExactPage {
      if lowered.terms.fits(w)
          and is_total_on(formula, lowered.values, page, w)
          and are_risks(formula, division, risks, page, w) {
        is_risk(formula, risks.size, division, result, page, w)
      }
    }
  }

  expression = formula.nodes[risks.size].expression
  parts: List<TermId> = match expression {
    :branch(threshold, yes, no) => [
      risks[threshold.left],
      risks[threshold.right],
      lowered.choose(threshold, risks[yes], risks[no]),
    ]
    _ if risks.size == division and expression.fault() is some((fault, input)) => [
      risk_of_fault(edit lowered.terms, fault, lowered.values[input]),
    ]
    :binary(_, left, right) => [risks[left], risks[right]]
    :negate(operand) | :power(operand, _) | :call(_, operand) | :lookup(_, operand) => [
      risks[operand],
    ]
    :number(_) | :signal(_) => []
  }

  prove every w: World {
    if are_not_positive(parts, w) {
      terms.total_of(parts, w).is_at_most(number.zero())
        and (not has_a_negative(parts, w) or terms.total_of(parts, w).is_below(number.zero()))
    }
  } by {
    risks_add_up(parts, w)
  }

  lowered.terms.total(parts)
}

// The risk in working out `root` with each branch on `held` taking the arm on this side.
pub fn risk_of_limit(edit terms: Terms, root: TermId, held: TermId, side: Side) -> TermId {
  values = rewrite(edit terms, [root], :force(held, side))
  var risks = Map<TermId, TermId>()
  for id in terms.parts_of([root]) {
    term = copy terms.all[id]
    parts: List<TermId> = match term {
      :branch(test, arms) if test == held => [risks[test], risks[arms.on(side)]]
      :branch(test, arms) => [risks[test], terms.branch(values[test], arms.map(arm => risks[arm]))]
      :quotient(a, b) => [risks[a], risks[b], risk_of_fault(edit terms, :division, values[b])]
      :call(function, a) if function.fault() is some(fault) => [
        risks[a],
        risk_of_fault(edit terms, fault, values[a]),
      ]
      else => term.operands().map(operand => risks[operand])
    }

    risks[id] = terms.total(parts)
  }

  made_total(edit terms, risks[root])
}

fn missing_value(formula: Formula, lead: Lead, most_digits: Size) -> Hazard? {
  claim if formula.is_rational() and result is some(:no_value(_, page)) {
    formula.exact_score(exact(page)) is none
  }

  :at(page) = lead else return none
  reading = estimates.read_page(formula, page, most_digits)
  values = reading.values
  var id = formula.score
  if values[id] is not :undefined { return none }
  loop {
    expression = formula.nodes[id].expression
    used: List<NodeId> = if reading.arm_taken(expression) is some(arm) {
      [arm]
    } else {
      expression.operands()
    }

    id = used.first_where(operand => values[operand] is :undefined)
      else return :no_value(site_of(formula, id), page)
  }
}
