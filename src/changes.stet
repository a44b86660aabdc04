// Rewrites terms, and works out how much each one differs between two rewritings.
import ./fraction { one }
import ./terms { Arms, Side, Term, TermId, Terms, zero }

// Maps each of some terms, and all that they're made of, to another.
pub type Image = Map<TermId, TermId>

pub type Rewrite =
  | nothing
  | step_up(variable: Size)    // Adds one to the variable.
  | force(test: TermId, Side)  // Takes this arm of each branch on the test.
  // Gives each of these tests a tie, which picks the arm where it's zero.
  | loosen(Map<TermId, TermId>)
  | make_total  // Lets a division by zero give zero.

pub fn rewrite(edit terms: Terms, roots: [TermId], how: Rewrite) -> Image {
  var image = Image()
  for id in terms.parts_of(roots) {
    term = copy terms.all[id]
    image[id] = match (how, term) {
      (:step_up(variable), :variable(index)) if index == variable => terms.shifted(id, one)
      (:force(forced, side), :branch(test, arms)) if test == forced => image[arms.on(side)]
      (:loosen(ties), :branch(test, arms)) if ties.has(test) =>
        terms.tied_branch(image[test], ties[test], arms.map(arm => image[arm]))
      (:make_total, :quotient(a, b)) => {
        quotient = terms.quotient(image[a], image[b])
        terms.branch(image[b], Arms { below: quotient, at: zero, above: quotient })
      }
      else => if term.operands().all(operand => image[operand] == operand) {
        id
      } else {
        rebuild(edit terms, term, image)
      }
    }
  }

  image
}

fn rebuild(edit terms: Terms, term: Term, image: Image) -> TermId {
  match term {
    :constant(value) => terms.constant(value)
    :variable(index) => terms.variable(index)
    :sum(a, b) => terms.sum(image[a], image[b])
    :product(a, b) => terms.product(image[a], image[b])
    :quotient(a, b) => terms.quotient(image[a], image[b])
    :power(base, exponent) => terms.power(image[base], exponent)
    :branch(test, arms) => terms.branch(image[test], arms.map(arm => image[arm]))
    :bend(pick, test, below, above) => terms.bend(pick, image[test], image[below], image[above])
    :curve(argument, body, least, greatest) =>
      terms.curve(image[argument], image[body], least, greatest)
    :between(exact, a, b) => terms.between(image[exact], image[a], image[b])
  }
}

// Returns each term's value after, less its value before. A plain subtraction would have the same
// value, but these keep the formula's structure, so that a change's sign follows from its operands'
// changes.
pub fn changes_of(edit terms: Terms, roots: [TermId], before: Rewrite, after: Rewrite) -> Image {
  var pair = Pair {
    before: rewrite(edit terms, roots, before),
    after: rewrite(edit terms, roots, after),
  }

  forced = [before, after].filter_map(how => if how is :force(test, _) { test } else { none })
  for id in terms.parts_of(roots) {
    term = copy terms.all[id]
    pair.changes[id] = if pair.before[id] == pair.after[id] {
      zero
    } else if term is :branch(test, _) and forced.has(test) {
      pair.subtracted(edit terms, id, id)
    } else {
      pair.change_of(edit terms, id, term)
    }
  }

  pair.changes
}

type Pair { before: Image, after: Image, changes: Image = Map() }

fn Pair.subtracted(self, edit terms: Terms, from: TermId, to: TermId) -> TermId {
  terms.difference(@after[to], @before[from])
}

fn Pair.change_of(self, edit terms: Terms, id: TermId, term: Term) -> TermId {
  match term {
    :constant(_) | :variable(_) | :bend(:either, _, _, _) => @subtracted(edit terms, id, id)
    :sum(a, b) => terms.sum(@changes[a], @changes[b])
    :product(a, b) =>
      terms.sum(terms.product(@changes[a], @after[b]), terms.product(@before[a], @changes[b]))
    :quotient(a, b) if @changes[b] == zero => terms.quotient(@changes[a], @after[b])
    :quotient(a, b) => {
      top = terms.difference(
        terms.product(@changes[a], @before[b]),
        terms.product(@before[a], @changes[b]),
      )
      terms.quotient(top, terms.product(@before[b], @after[b]))
    }
    :power(base, exponent) =>
      terms.product(@changes[base], @power_slope(edit terms, base, exponent))
    :branch(test, arms) => @branch_change(edit terms, test, arms)
    :bend(:least | :greatest, _, a, b) =>
      terms.between(@subtracted(edit terms, id, id), @changes[a], @changes[b])
    :curve(argument, _, least, greatest) => {
      (slowest, fastest) =
        (terms.scaled(least, @changes[argument]), terms.scaled(greatest, @changes[argument]))
      terms.between(@subtracted(edit terms, id, id), slowest, fastest)
    }
    :between(exact, _, _) => @changes[exact]
  }
}

// This is (b^n - a^n) / (b - a).
fn Pair.power_slope(self, edit terms: Terms, base: TermId, exponent: Size) -> TermId {
  var total = zero
  for i in 0..exponent {
    total = terms.sum(
      total,
      terms.product(terms.power(@before[base], i), terms.power(@after[base], exponent - 1 - i)),
    )
  }

  total
}

// The arm that's taken before needn't be the one that's taken after.
fn Pair.branch_change(self, edit terms: Terms, test: TermId, arms: Arms) -> TermId {
  outcomes = arms.map(from => {
    terms.branch(@after[test], arms.map(to => if to == from {
      @changes[to]
    } else {
      @subtracted(edit terms, from, to)
    }))
  })

  terms.branch(@before[test], outcomes)
}
