// Rewrites terms, and works out how much each one differs between two rewritings.
import ./fraction { one }
import ./functions { Function }
import ./number { Number }
import ./slopes { slope_toward }
import ./terms { Arms, Side, Term, TermId, Terms, branch_worth, is_an_earlier_curve, zero }
import ./work { Work }
import ./world { World }

part proofs/changes

// Maps each of some terms, and all that they're made of, to another.
pub type Image = Map<TermId, TermId>

pub type Rewrite =
  | nothing
  | step_up(variable: Size)    // Adds one to the variable.
  | force(test: TermId, Side)  // Takes this arm of each branch on the test.
  // Gives each of these tests a tie, which picks the arm where it's zero.
  | loosen(Map<TermId, TermId>)
  | make_total  // Lets a division by zero, or a call that has no value, give zero.

// The rewritten terms are worth in `w` what the originals are in `original`. This doesn't cover the
// rewrites that measure a jump.
pub spec fn Rewrite.relates(self, original: World, w: World) -> Bool {
  match self {
    :nothing => not original.is_total and every i: Size { original.at(i) == w.at(i) }
    :step_up(variable) => not original.is_total and every i: Size {
      original.at(i) == if i == variable { w.at(i).plus(number.one()) } else { w.at(i) }
    }
    :make_total => every i: Size { original.at(i) == w.at(i) }
    :force(_, _) | :loosen(_) => false
  }
}

pub spec fn is_image(image: Image, original: World, w: World) -> Bool {
  every from, to in image { original.of(from) is not some(x) or w.of(to) == x }
}

pub fn rewrite(edit terms: Terms, roots: [TermId], how: Rewrite) -> Image {
  claim terms.includes(old terms), every id, _ in result { id < old terms.all.size }
  claim every w: World {
    every original: World {
      if terms.fits(w) and terms.fits(original) and how.relates(original, w) {
        is_image(result, original, w)
      }
    }
  }

  var image = Image()
  ids = terms.parts_of(roots)
  Work.spend(60 * ids.size)
  for id in ids { image[id] = rewrite_term(edit terms, id, how, image) }

  image
}

fn rewrite_term(edit terms: Terms, id: TermId, how: Rewrite, image: Image) -> TermId {
  claim terms.includes(old terms)
  claim every w: World {
    every original: World {
      if terms.fits(w)
          and terms.fits(original)
          and how.relates(original, w)
          and is_image(image, original, w)
          and original.of(id) is some(x) {
        w.of(result) == x
      }
    }
  }

  term = copy terms.all[id]
  match (how, term) {
    (:step_up(variable), :variable(index)) if index == variable => terms.shifted(id, one)
    (:force(forced, side), :branch(test, arms)) if test == forced => image[arms.on(side)]
    (:loosen(ties), :branch(test, arms)) if ties.has(test) =>
      terms.tied_branch(image[test], ties[test], arms.map(arm => image[arm]))
    (:make_total, :quotient(a, b)) => total_quotient(edit terms, image[a], image[b])
    (:make_total, :call(function, argument)) if function.fault() is not none => {
      call = terms.call(function, image[argument])
      terms.branch(image[argument], Arms { below: zero, at: zero, above: call })
    }
    else => if is_unchanged(term, image) { id } else { rebuild(edit terms, term, image) }
  }
}

fn total_quotient(edit terms: Terms, a: TermId, b: TermId) -> TermId {
  claim terms.includes(old terms)
  claim every w: World {
    if terms.fits(w) and w.of(a) is some(x) and w.of(b) is some(y) { w.of(result) == x.over(y) }
  } by {
    number.inversion(w.number(b))
  }

  quotient = terms.quotient(a, b)
  terms.branch(b, Arms { below: quotient, at: zero, above: quotient })
}

// The two worlds agree on what a term means, apart from its operands.
spec fn read_alike(term: Term, original: World, w: World) -> Bool {
  match term {
    :variable(index) => original.at(index) == w.at(index)
    :quotient(_, _) => not original.is_total
    else => true
  }
}

fn is_unchanged(term: Term, image: Image) -> Bool {
  claim every w: World {
    every original: World {
      if result
          and is_image(image, original, w)
          and read_alike(term, original, w)
          and term.worth(original) is some(x) {
        term.worth(w) == x
      }
    }
  } by {
    cases term
  }

  operands = term.operands()
  for done, operand in operands {
    invariant every each in operands[..done] { image.get(each) == each }

    if image[operand] != operand { return false }
  }

  prove every id: TermId {
    if term.has_operand(id) { image.get(id) == id }
  }

  true
}

fn rebuild(edit terms: Terms, term: Term, image: Image) -> TermId {
  claim terms.includes(old terms)
  claim every w: World {
    every original: World {
      if terms.fits(w)
          and is_image(image, original, w)
          and read_alike(term, original, w)
          and term.worth(original) is some(x) {
        w.of(result) == x
      }
    }
  }

  match term {
    :constant(value) => terms.constant(value)
    :variable(index) => terms.variable(index)
    :sum(a, b) => terms.sum(image[a], image[b])
    :product(a, b) => terms.product(image[a], image[b])
    :quotient(a, b) => terms.quotient(image[a], image[b])
    :power(base, exponent) => terms.power(image[base], exponent)
    :call(function, argument) => terms.call(function, image[argument])
    :branch(test, arms) => terms.branch(image[test], arms.map(arm => image[arm]))
    :bend(pick, test, below, above) => terms.bend(pick, image[test], image[below], image[above])
    :curve(name, argument, body, least, greatest) =>
      terms.curve(name, image[argument], image[body], least, greatest)
    :between(exact, a, b) => terms.between(image[exact], image[a], image[b])
    :layer(body) => terms.layer(image[body])
  }
}

// These two pages are what the two rewrites make of the first.
pub spec fn are_compared(
  terms: Terms,
  before: Rewrite,
  w: World,
  after: Rewrite,
  next: World,
) -> Bool {
  terms.fits(w)
    and terms.fits(next)
    and not w.is_total
    and not next.is_total
    and before.relates(w, w)
    and after.relates(next, w)
}

// Returns each term's value after, less its value before. A plain subtraction would have the same
// value, but these keep the formula's structure, so that a change's sign follows from its operands'
// changes.
pub fn changes_of(edit terms: Terms, roots: [TermId], before: Rewrite, after: Rewrite) -> Image {
  claim terms.includes(old terms)

  // For a step, each is the term's value on the next page less its value on this one.
  claim every w: World {
    every next: World {
      if are_compared(terms, before, w, after, next) and (old terms).has_true_curves(w, next) {
        are_changes(result, w, next)
      }
    }
  }

  var pair = Pair {
    before: rewrite(edit terms, roots, before),
    after: rewrite(edit terms, roots, after),
  }

  ids = terms.parts_of(roots)
  for id in ids {
    invariant terms.includes(old terms), every each, _ in pair.before { each < old terms.all.size }
    invariant every w: World {
      every next: World {
        if are_compared(terms, before, w, after, next) and (old terms).has_true_curves(w, next) {
          pair.is_true(w, next)
        }
      }
    }

    term = copy terms.all[id]
    is_same = pair.before[id] == pair.after[id]
    prove every w: World {
      every next: World {
        if (old terms).has_true_curves(w, next) { term.is_true_curve(w, next) }
      }
    } by {
      is_an_earlier_curve(old terms, terms, id, w, next)
    }

    change = if is_same {
      zero
    } else if term is :branch(test, _) and (before.forces(test) or after.forces(test)) {
      pair.subtracted(edit terms, id, id)
    } else {
      pair.change_of(edit terms, id, term)
    }

    prove every w: World {
      every next: World {
        if terms.fits(w)
            and terms.fits(next)
            and pair.is_true(w, next)
            and (old terms).has_true_curves(w, next) {
          is_change(change, id, id, w, next)
        }
      }
    } by {
      number.negation(w.number(id))
    }

    pair.changes[id] = change
  }

  pair.changes
}

fn Rewrite.forces(self, test: TermId) -> Bool { self is :force(forced, _) and forced == test }

type Pair { before: Image, after: Image, changes: Image = Map() }

fn Pair.subtracted(self, edit terms: Terms, from: TermId, to: TermId) -> TermId {
  claim terms.includes(old terms)
  claim every w: World {
    every next: World {
      if terms.fits(w) and @is_true(w, next) { is_change(result, from, to, w, next) }
    }
  }

  terms.difference(@after[to], @before[from])
}

fn Pair.change_of(self, edit terms: Terms, id: TermId, term: Term) -> TermId {
  claim terms.includes(old terms)
  claim every w: World {
    every next: World {
      if terms.fits(w)
          and @is_true(w, next)
          and w.of(id) == term.worth(w)
          and next.of(id) == term.worth(next)
          and term.is_true_curve(w, next) {
        is_change(result, id, id, w, next)
      }
    }
  } by {
    if term is :sum(a, b) {
      sum_change(w.number(a), w.number(b), next.number(a), next.number(b))
    }

    if term is :product(a, b) {
      product_change(w.number(a), w.number(b), next.number(a), next.number(b))
    }

    if term is :quotient(a, b) {
      quotient_change(w.number(a), w.number(b), next.number(a), next.number(b))
    }

    if term is :bend(_, _, a, b) {
      extreme_change(w.number(a), w.number(b), next.number(a), next.number(b))
    }
  }

  match term {
    :constant(_) | :variable(_) | :bend(:either, _, _, _) => @subtracted(edit terms, id, id)
    :sum(a, b) => terms.sum(@changes[a], @changes[b])
    :product(a, b) =>
      terms.sum(terms.product(@changes[a], @after[b]), terms.product(@before[a], @changes[b]))
    :quotient(a, b) if @changes[b] == zero => terms.quotient(@changes[a], @after[b])
    :quotient(a, b) => {
      top = terms.difference(
        terms.product(@changes[a], @before[b]),
        terms.product(@before[a], @changes[b]),
      )
      terms.quotient(top, terms.product(@before[b], @after[b]))
    }
    :power(base, exponent) =>
      terms.product(@changes[base], power_slope(edit terms, @before[base], @after[base], exponent))
    :call(function, argument) => @call_change(edit terms, id, function, argument)
    :branch(test, arms) => @branch_change(edit terms, test, arms)
    :bend(:least | :greatest, _, a, b) =>
      terms.between(@subtracted(edit terms, id, id), @changes[a], @changes[b])
    :curve(_, argument, _, least, greatest) => {
      (slowest, fastest) =
        (terms.scaled(least, @changes[argument]), terms.scaled(greatest, @changes[argument]))
      terms.between(@subtracted(edit terms, id, id), slowest, fastest)
    }
    :between(exact, _, _) => @changes[exact]
    :layer(body) => terms.layer(@changes[body])
  }
}

// This is (b^n - a^n) / (b - a).
fn power_slope(edit terms: Terms, a: TermId, b: TermId, exponent: Size) -> TermId {
  claim terms.includes(old terms)
  claim every w: World {
    if terms.fits(w) and w.of(a) is some(x) and w.of(b) is some(y) {
      w.of(result) is some(slope)
        and y.minus(x).times(slope) == y.power(exponent).minus(x.power(exponent))
    }
  }

  var total = zero
  prove every x: Number { x.minus(x) == number.zero() } by { number.negation(x) }
  for i in 0..exponent {
    invariant every w: World {
      if terms.fits(w) and w.of(a) is some(x) and w.of(b) is some(y) {
        w.of(total) is some(slope) and is_part_of_slope(slope, x, y, i, exponent)
      }
    }

    spec before = total
    total = terms.sum(total, terms.product(terms.power(a, i), terms.power(b, exponent - 1 - i)))
    prove every w: World {
      if terms.fits(w) and w.of(a) is some(x) and w.of(b) is some(y) {
        w.of(total) is some(slope) and is_part_of_slope(slope, x, y, i + 1, exponent)
      }
    } by {
      one_more_power(w.number(before), w.number(a), w.number(b), i, exponent)
    }
  }

  total
}

fn Pair.call_change(
  self,
  edit terms: Terms,
  id: TermId,
  function: Function,
  argument: TermId,
) -> TermId {
  claim terms.includes(old terms)

  (from, to, run) = (@before[argument], @after[argument], @changes[argument])
  first = terms.product(run, slope_toward(edit terms, function, from, to))
  last = terms.product(run, slope_toward(edit terms, function, to, from))
  terms.between(@subtracted(edit terms, id, id), first, last)
}

// The arm that's taken before needn't be the one that's taken after.
fn Pair.branch_change(self, edit terms: Terms, test: TermId, arms: Arms) -> TermId {
  claim terms.includes(old terms)
  claim every w: World {
    every next: World {
      if terms.fits(w)
          and @is_true(w, next)
          and branch_worth(test, arms, w) is some(x)
          and branch_worth(test, arms, next) is some(y) {
        w.of(result) == y.minus(x)
      }
    }
  }

  outcomes = Arms {
    below: @change_from(edit terms, arms.below, test, arms),
    at: @change_from(edit terms, arms.at, test, arms),
    above: @change_from(edit terms, arms.above, test, arms),
  }

  terms.branch(@before[test], outcomes)
}

fn Pair.change_from(self, edit terms: Terms, from: TermId, test: TermId, arms: Arms) -> TermId {
  claim terms.includes(old terms)
  claim every w: World {
    every next: World {
      if terms.fits(w)
          and @is_true(w, next)
          and w.of(from) is some(x)
          and branch_worth(test, arms, next) is some(y) {
        w.of(result) == y.minus(x)
      }
    }
  }

  outcomes = Arms {
    below: @change_between(edit terms, from, arms.below),
    at: @change_between(edit terms, from, arms.at),
    above: @change_between(edit terms, from, arms.above),
  }

  terms.branch(@after[test], outcomes)
}

fn Pair.change_between(self, edit terms: Terms, from: TermId, to: TermId) -> TermId {
  claim terms.includes(old terms)
  claim every w: World {
    every next: World {
      if terms.fits(w) and @is_true(w, next) { is_change(result, from, to, w, next) }
    }
  }

  if to == from { @changes[to] } else { @subtracted(edit terms, from, to) }
}
