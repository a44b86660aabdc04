// Checks that a formula never divides by zero.
import ./bounds { Bounds }
import ./changes { rewrite }
import ./formula { Formula, NodeId, Page, Span }
import ./fraction { one }
import ./lowering { Lowered }
import ./region { Region }
import ./search { Lead, Question, search }
import ./terms { Arms, Side, TermId, Terms, zero }
import ./wording

pub type Hazard = by_zero(division: Span, Page) | undecided(division: Span, conditions: List<Text>)

pub fn Hazard.division(self) -> Span {
  match self {
    :by_zero(span, _) | :undecided(span, _) => span
  }
}

// Returns none if every page in the declared ranges has a score.
pub fn find_hazard(formula: Formula, lowered: Lowered, effort: Int) -> Hazard? {
  declared = Region.declared(lowered.terms)
  var everywhere = Bounds.within(lowered.terms, declared) else panic("no declared range is empty")
  var doubt: Hazard? = none
  for id, node in formula.nodes {
    :binary(:divide, _, divisor) = node.expression else continue
    if not everywhere.of(lowered.values[divisor]).may_be_zero() { continue }

    var scratch = copy lowered
    question = Question { goal: risk_of_division(formula, edit scratch, id), region: copy declared }
    match search(scratch.terms, question, effort, lead => division_by_zero(formula, lead)) {
      :holds(_) => {}
      :refuted(hazard) => return hazard
      :undecided(piece) => doubt =
        doubt else :undecided(node.span, wording.conditions(scratch.terms, piece.region, declared))
    }
  }

  doubt
}

// A *risk* is a term that's negative on the pages where a divisor is reached and is zero, and is
// zero on the rest.
fn risk_of_divisor(edit terms: Terms, divisor: TermId) -> TermId {
  terms.branch(divisor, Arms { below: zero, at: terms.constant(one.negated()), above: zero })
}

// A search only covers the pages where its goal is defined, so a risk mustn't divide by zero
// itself.
fn made_total(edit terms: Terms, risk: TermId) -> TermId {
  rewrite(edit terms, [risk], :make_total)[risk]
}

// This follows the expressions, because their terms have been simplified and may have lost a
// division.
fn risk_of_division(formula: Formula, edit lowered: Lowered, division: NodeId) -> TermId {
  var risks = List<TermId>()
  for id, node in formula.nodes {
    parts: List<TermId> = match node.expression {
      :branch(threshold, yes, no) => [
        risks[threshold.left],
        risks[threshold.right],
        lowered.choose(threshold, risks[yes], risks[no]),
      ]
      :binary(:divide, _, divisor) if id == division => [
        risk_of_divisor(edit lowered.terms, lowered.values[divisor]),
      ]
      else => node.expression.operands().map(operand => risks[operand])
    }

    risks.push(lowered.terms.total(parts))
  }

  made_total(edit lowered.terms, risks[formula.score])
}

// The risk in working out `root` with each branch on `held` taking the arm on this side.
pub fn risk_of_limit(edit terms: Terms, root: TermId, held: TermId, side: Side) -> TermId {
  values = rewrite(edit terms, [root], :force(held, side))
  var risks = Map<TermId, TermId>()
  for id in terms.parts_of([root]) {
    term = copy terms.all[id]
    parts: List<TermId> = match term {
      :branch(test, arms) if test == held => [risks[test], risks[arms.on(side)]]
      :branch(test, arms) => [risks[test], terms.branch(values[test], arms.map(arm => risks[arm]))]
      :quotient(a, b) => [risks[a], risks[b], risk_of_divisor(edit terms, values[b])]
      else => term.operands().map(operand => risks[operand])
    }

    risks[id] = terms.total(parts)
  }

  made_total(edit terms, risks[root])
}

fn division_by_zero(formula: Formula, lead: Lead) -> Hazard? {
  :at(page) = lead else return none
  values = formula.values(page)
  var id = formula.score
  if values[id] is not none { return none }
  loop {
    expression = formula.nodes[id].expression
    used: List<NodeId> = match expression {
      :branch(threshold, yes, no) if threshold.holds(values) is some(holds) => [
        if holds { yes } else { no },
      ]
      else => expression.operands()
    }

    id = used.first_where(operand => values[operand] is none)
      else return :by_zero(formula.nodes[id].span, page)
  }
}
