// The derivative of each term with respect to one variable, between its jumps.
import ./fraction { one }
import ./functions { Function }
import ./terms { Arms, Term, TermId, Terms, zero }

// A term has two slopes exactly at a bend.
pub type AtBend =
  | either  // Enough where lone points don't matter.
  | both    // A new variable chooses, so that a bound has to cover the two.

// Returns a slope for each of the roots, and for all that they're made of.
pub fn slopes_of(
  edit terms: Terms,
  roots: [TermId],
  variable: Size,
  at_bend: AtBend = :either,
) -> Map<TermId, TermId> {
  var slopes = Map<TermId, TermId>()
  for id in terms.parts_of(roots) {
    term = copy terms.all[id]
    slopes[id] = if term == :variable(variable) {
      terms.constant(one)
    } else if term.operands().all(operand => slopes[operand] == zero) {
      zero
    } else {
      slope_of(edit terms, term, slopes, at_bend)
    }
  }

  slopes
}

fn slope_of(edit terms: Terms, term: Term, slopes: Map<TermId, TermId>, at_bend: AtBend) -> TermId {
  match term {
    :constant(_) | :variable(_) => zero
    :sum(a, b) => terms.sum(slopes[a], slopes[b])
    :product(a, b) => terms.sum(terms.product(slopes[a], b), terms.product(a, slopes[b]))
    :quotient(a, b) if slopes[b] == zero => terms.quotient(slopes[a], b)
    :quotient(a, b) => {
      top = terms.difference(terms.product(slopes[a], b), terms.product(a, slopes[b]))
      terms.quotient(top, terms.power(b, 2))
    }
    :power(base, exponent) => {
      outer = terms.scaled(fraction.whole(exponent), terms.power(base, exponent - 1))
      terms.product(outer, slopes[base])
    }
    :call(function, argument) => slope_of_call(edit terms, function, argument, slopes[argument])
    :branch(test, arms) => terms.branch(test, arms.map(arm => slopes[arm]))
    :bend(_, test, below, above) => match at_bend {
      :either => terms.bend(:either, test, slopes[below], slopes[above])
      :both => terms.tied_branch(test, terms.new_tie(), Arms {
        below: slopes[below],
        at: slopes[below],
        above: slopes[above],
      })
    }
    :curve(_, _, inner, _, _) | :between(inner, _, _) => slopes[inner]
    :layer(body) => terms.layer(slopes[body])
  }
}

// A root has no slope where its argument is zero, and a search passes over such pages. That's only
// safe at a lone value of the signal. If the argument rests at zero, the root is flat, and the rest
// of the score's slope still has to be checked.
fn slope_of_call(edit terms: Terms, function: Function, argument: TermId, inner: TermId) -> TermId {
  slope = terms.product(derivative(edit terms, function, argument), inner)
  if function is not :power(_) { return slope }
  unless_zero(edit terms, argument, slope, at_zero: unless_zero(edit terms, inner, slope))
}

// The function's own slope at this input. A root's is written x^r / x, so that it cancels with x^r.
fn derivative(edit terms: Terms, function: Function, input: TermId) -> TermId {
  match function {
    :ln => terms.quotient(terms.constant(one), input)
    :log10 => {
      base = terms.call(:ln, terms.constant(fraction.whole(10)))
      terms.quotient(derivative(edit terms, :ln, input), base)
    }
    :exp => terms.call(:exp, input)
    :power(exponent) => terms.scaled(exponent, terms.quotient(terms.call(function, input), input))
  }
}

// The slope of the line between a function's values at two inputs is between this and the same for
// the other input, since each function's own slope only rises or only falls. If a root's input is
// zero, this is that line's slope itself.
pub fn slope_toward(edit terms: Terms, function: Function, input: TermId, other: TermId) -> TermId {
  slope = derivative(edit terms, function, input)
  if function is not :power(_) { return slope }
  from_zero = unless_zero(edit terms, other, terms.quotient(terms.call(function, other), other))
  unless_zero(edit terms, input, slope, at_zero: from_zero)
}

fn unless_zero(edit terms: Terms, test: TermId, usual: TermId, at_zero: TermId = zero) -> TermId {
  terms.branch(test, Arms { below: usual, at: at_zero, above: usual })
}
