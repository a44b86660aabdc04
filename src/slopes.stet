// The derivative of each term with respect to one variable, between its jumps.
import ./fraction { one }
import ./terms { Arms, Term, TermId, Terms, zero }

// A term has two slopes exactly at a bend.
pub type AtBend =
  | either  // Enough where lone points don't matter.
  | both    // A new variable chooses, so that a bound has to cover the two.

// Returns a slope for each of the roots, and for all that they're made of.
pub fn slopes_of(
  edit terms: Terms,
  roots: [TermId],
  variable: Size,
  at_bend: AtBend = :either,
) -> Map<TermId, TermId> {
  var slopes = Map<TermId, TermId>()
  for id in terms.parts_of(roots) {
    term = copy terms.all[id]
    slopes[id] = if term == :variable(variable) {
      terms.constant(one)
    } else if term.operands().all(operand => slopes[operand] == zero) {
      zero
    } else {
      slope_of(edit terms, term, slopes, at_bend)
    }
  }

  slopes
}

fn slope_of(edit terms: Terms, term: Term, slopes: Map<TermId, TermId>, at_bend: AtBend) -> TermId {
  match term {
    :constant(_) | :variable(_) => zero
    :sum(a, b) => terms.sum(slopes[a], slopes[b])
    :product(a, b) => terms.sum(terms.product(slopes[a], b), terms.product(a, slopes[b]))
    :quotient(a, b) if slopes[b] == zero => terms.quotient(slopes[a], b)
    :quotient(a, b) => {
      top = terms.difference(terms.product(slopes[a], b), terms.product(a, slopes[b]))
      terms.quotient(top, terms.power(b, 2))
    }
    :power(base, exponent) => {
      outer = terms.scaled(fraction.whole(exponent), terms.power(base, exponent - 1))
      terms.product(outer, slopes[base])
    }
    :branch(test, arms) => terms.branch(test, arms.map(arm => slopes[arm]))
    :bend(_, test, below, above) => match at_bend {
      :either => terms.bend(:either, test, slopes[below], slopes[above])
      :both => terms.tied_branch(test, terms.new_tie(), Arms {
        below: slopes[below],
        at: slopes[below],
        above: slopes[above],
      })
    }
    :curve(_, _, inner, _, _) | :between(inner, _, _) => slopes[inner]
    :layer(body) => terms.layer(slopes[body])
  }
}
