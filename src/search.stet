// Shows that a term is never negative, by splitting a region until its bounds say so.
import ./bounds { Bounds }
import ./formula { Page }
import ./fraction { Fraction }
import ./interval { Interval }
import ./number { Number }
import ./precision
import ./region { Range, Region, as_cut }
import ./splitting
import ./terms { TermId, Terms }
import ./work { Work }
import ./world { World }

part proofs/search

// Is `goal` zero or more on every page of `region` where it's defined?
pub data Question {
  goal: TermId,
  region: Region,
  moving: Size? = none,             // The signal that's being studied.
  skips_lone_values: Bool = false,  // As for a slope, lone values of the moving signal do no harm.
}

// The answer is yes. If it skips lone values, there may be a finite list of exceptions.
pub spec fn Question.is_true(self, terms: Terms) -> Bool {
  opaque
  any lone: LoneValues { @is_true_except(lone, terms) }
}

pub spec data LoneValues { all: List<Number> }

pub spec fn Question.is_true_except(self, lone: LoneValues, terms: Terms) -> Bool {
  every w: World {
    if @asks_of(w, terms) and not @skips(w, lone) { number.zero().is_at_most(w.number(@goal)) }
  }
}

pub spec fn Question.asks_of(self, w: World, terms: Terms) -> Bool {
  terms.is_page(w) and @region.has(w) and w.defines(@goal)
}

spec fn Question.skips(self, w: World, lone: LoneValues) -> Bool {
  @skips_lone_values and @moving is some(index) and lone.all.has(w.at(index))
}

// A part of a question's region, and the goal's bounds there.
pub data Piece { region: Region, range: Interval }

spec fn Piece.is_true(self, goal: TermId, terms: Terms) -> Bool {
  opaque
  every w: World {
    if terms.is_page(w) and @region.has(w) and w.of(goal) is some(x) { @range.has(x) }
  }
}

pub type Answer<T> =
  | holds(List<Piece>)
  | refuted(T)
  | undecided(Piece)
  | too_long  // It's undecided, and some numbers were too long to work out.

// Where the goal seems to be negative. A page has a value for every variable.
pub type Lead =
  | at(Page)
  // No value of the moving signal was found to fit. A threshold may be at an irrational one in this
  // range.
  | along(Page, Range)

pub spec fn is_settled(range: Interval) -> Bool {
  range.low is some(low) and number.zero().is_at_most(low.number())
}

// Examines at most `effort` regions, and leaves some work for what comes next. Only `confirm` can
// refute the question, so a false lead is harmless. It's told how many digits the lead is worth.
pub fn search<T: Owned>(
  terms: Terms,
  question: Question,
  effort: Int,
  confirm: fn(Lead, Size) -> T?,
) -> Answer<T> {
  // It never gives up and calls that a proof.
  claim if result is :holds(_) { question.is_true(terms) }

  // Each piece's bounds hold throughout its region, and a proof's are never negative.
  claim if result is :holds(pieces) {
    every piece in pieces {
      piece.is_true(question.goal, terms) and is_settled(piece.range)
    }
  }

  claim if result is :undecided(piece) { piece.is_true(question.goal, terms) }

  refusals = Work.refusals()
  answer = work.within(work.most(), () => explore(terms, question, effort, confirm))
  if answer is :undecided(_) and Work.refusals() > refusals { :too_long } else { answer }
}

fn explore<T: Owned>(
  terms: Terms,
  question: Question,
  effort: Int,
  confirm: fn(Lead, Size) -> T?,
) -> Answer<T> {
  var frontier = Frontier {}, stuck: Piece? = none
  frontier.add(terms, question, question.region)
  for examined in 1..=effort {
    invariant frontier.is_true(question.goal, terms)
    invariant if stuck is some(piece) { piece.is_true(question.goal, terms) }
    invariant every w: World {
      if stuck is none and question.asks_of(w, terms) { frontier.has(w, question) }
    }

    if work.is_spent() { break }

    // Taking the worst finds a violation soonest, and taking the oldest keeps that from starving
    // the rest.
    piece = frontier.take_open(wants_worst: examined % 2 == 1) else break
    plain = sample(terms, question, piece.region, is_greedy: false)
    digits = precision.digits_to_confirm(piece.region.digits)
    if plain is some(lead) and confirm(lead, digits) is some(found) { return :refuted(found) }

    // Pages that need few digits are quicker to check and easier to read, so they come first.
    is_power_of_two = (examined & (examined - 1)) == 0
    if is_power_of_two
        and sample(terms, question, piece.region, is_greedy: true) is some(lead)
        and confirm(lead, max(digits, precision.digits_after(examined))) is some(found) {
      return :refuted(found)
    }

    var within = Bounds.within(terms, piece.region) else continue
    sharper = sharpened(terms, piece.region, effort)
    parts = if sharper is not none
        and plain is some(lead)
        and is_blurred(terms, question, piece.region, lead) {
      sharper
    } else {
      splitting.split(terms, question.goal, piece.region, edit within) else sharper
    }

    if parts is some(regions) { frontier.add_all(terms, question, regions) }

    // A root may only be steep enough to matter in a sliver at the edge of a range.
    if parts is none
        and stuck is none
        and terms.has_calls
        and confirm(:at(within.ranges.map(each => each.low)), digits) is some(found) {
      return :refuted(found)
    }

    // If the work ran out, the parts' bounds may say less than the piece's do.
    if parts is none or work.is_spent() { stuck = stuck else piece }
  }

  if (stuck else frontier.take_open(wants_worst: true)) is some(piece) {
    :undecided(piece)
  } else {
    proof is_finished(frontier, question, terms)
    :holds(frontier.settled)
  }
}

// The same region with twice the digits, as its only part, if it has calls and the effort allows.
fn sharpened(terms: Terms, region: Region, effort: Int) -> List<Region>? {
  claim every w: World {
    if region.has(w) and result is some(parts) { splitting.is_in_one(parts, w) }
  }

  digits = 2 * region.digits
  if not terms.has_calls or digits > precision.most_digits(effort) { return none }
  parts: List<Region> = [Region { ..region, digits }]
  parts
}

// Whether a lead may be false just for want of digits. Splitting the region wouldn't help then.
fn is_blurred(terms: Terms, question: Question, region: Region, lead: Lead) -> Bool {
  if terms.parts_of(region.assumptions.keys()).any(id => terms.all[id] is :call(_, _)) {
    return true
  }

  :at(page) = lead else return false
  point = Region { ..region, ranges: page.map(value => Range { low: value, high: value }) }
  var at_page = Bounds.within(terms, point) else return false
  at_page.of(question.goal).has_both_signs()
}

// For a question that needs no counterexample.
pub fn holds(terms: Terms, question: Question, effort: Int) -> Bool {
  search(terms, question, effort, (lead, _) => if lead is :at(_) { true } else { none })
    is :holds(_)
}

type Frontier {
  settled: List<Piece> = [],
  open: List<Piece> = [],
  lone: ProofOnly<LoneValues> = proof_only(LoneValues { all: [] }),
}

fn Frontier.add(edit self, terms: Terms, question: Question, region: Region) {
  claim if (old self).is_true(question.goal, terms) { @is_true(question.goal, terms) }
  claim every w: World {
    if (old self).has(w, question) or (question.asks_of(w, terms) and region.has(w)) {
      @has(w, question)
    }
  }

  var within = Bounds.within(terms, region) else return
  if question.skips_lone_values
      and question.moving is some(index)
      and within.ranges[index].width().is_zero() {
    proof number.cancels(within.ranges[index].high.number(), within.ranges[index].low.number())
    @lone = proof_only(LoneValues { all: @lone.all + [within.ranges[index].low.number()] })
    return
  }

  range = within.of(question.goal)
  if range.is_empty() { return }
  if range.may_be_negative() {
    @open.push(Piece { region, range })
  } else {
    @settled.push(Piece { region, range })
  }
}

fn Frontier.add_all(edit self, terms: Terms, question: Question, regions: [Region]) {
  claim if (old self).is_true(question.goal, terms) { @is_true(question.goal, terms) }
  claim every w: World {
    if (old self).has(w, question)
        or (question.asks_of(w, terms) and splitting.is_in_one(regions, w)) {
      @has(w, question)
    }
  }

  for each in regions { @add(terms, question, each) }
}

fn Frontier.take_open(edit self, wants_worst: Bool) -> Piece? {
  claim identical(@settled, old @settled), @lone == old @lone
  claim if result is none { @open.is_empty() and (old @open).is_empty() }
  claim if result is some(piece) {
    any i in 0..old @open.size {
      identical(piece, (old @open)[i]) and identical(@open, (old @open).without(i))
    }
  }

  if @open.is_empty() { return none }
  Work.spend(10 * @open.size)
  var chosen: Size = 0
  if wants_worst {
    for index, piece in @open {
      if not reaches_lower(@open[chosen].range, piece.range) { chosen = index }
    }
  }

  @open.remove(chosen)
}

fn reaches_lower(a: Interval, b: Interval) -> Bool {
  b.low is some(b_low) and (a.low is not some(a_low) or a_low.is_below(b_low))
}

// Looks for a page in the region where the goal is negative, by fixing one variable at a time. A
// greedy look takes whichever value lowers the goal's bound most, and a plain one takes the first
// that fits.
fn sample(terms: Terms, question: Question, region: Region, is_greedy: Bool) -> Lead? {
  slanted = region.assumptions.keys().filter(test => as_cut(terms, test) is none)
  delicate = Set.of(terms.variables_in(if is_greedy { slanted + [question.goal] } else { slanted }))
  var fixed = copy region, ranges = copy (try Bounds.within(terms, region)).ranges
  var order = List.filled_by(ranges.size, index => Size(index))
  order.sort_by(index => index == question.moving)
  for index in order {
    if work.is_spent() { return none }
    range = ranges[index]
    middle = range.middle(terms.variables[index].is_whole)
    if not delicate.has(index) {
      fixed.ranges[index] = Range { low: middle, high: middle }
    } else if best_value(
      terms,
      question.goal,
      fixed,
      index,
      [middle, range.low, range.high],
      is_greedy,
    ) is some(value) {
      fixed.ranges[index] = Range { low: value, high: value }
      ranges = copy (try Bounds.within(terms, fixed)).ranges
    } else {
      return if index == question.moving {
        :along(fixed.ranges.map(each => each.low), range)
      } else {
        none
      }
    }
  }

  var at_page = try Bounds.within(terms, fixed)
  if at_page.of(question.goal).may_be_negative() {
    :at(fixed.ranges.map(each => each.low))
  } else {
    none
  }
}

fn best_value(
  terms: Terms,
  goal: TermId,
  region: Region,
  index: Size,
  values: [Fraction],
  is_greedy: Bool,
) -> Fraction? {
  var best: (Fraction, Interval)? = none
  for value in values {
    var within = Bounds.within(terms, region.with_range(index, Range { low: value, high: value }))
      else continue
    if not is_greedy { return value }
    range = within.of(goal)
    if best is not some((_, lowest)) or reaches_lower(range, lowest) { best = (value, range) }
  }

  best?.0
}
