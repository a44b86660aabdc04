// Chooses how to split a region in which a term's bounds are too loose to show its sign.
//
// Bounds are only loose where a variable is used twice, as in x * (2 - x), so those variables are
// the ones worth splitting. Any choice is sound, as long as the parts cover the region.
import ./bounds { Bounds }
import ./fraction { Fraction }
import ./number
import ./region { Range, Region, as_cut, signs_of }
import ./terms { Arms, Side, Term, TermId, Terms, side_of }
import ./work { Work }
import ./world { World }

// A range isn't split again once it has shrunk by this many powers of ten.
const finest_digits = 30

// A layer may really have both signs, so its variables only come first while they have more than
// one of this many parts of their ranges.
const focus_parts = 16

pub spec fn is_in_one(regions: [Region], w: World) -> Bool {
  any each in regions { each.has(w) }
}

spec fn are_defined(ids: [TermId], w: World) -> Bool {
  every id in ids { w.defines(id) }
}

// Returns parts that cover the region, or none if there's nothing left to split.
pub fn split(terms: Terms, goal: TermId, region: Region, edit bounds: Bounds) -> List<Region>? {
  claim every w: World {
    if (old bounds).is_of(terms)
        and (old bounds).covers(w)
        and region.has(w)
        and w.defines(goal)
        and result is some(parts) {
      is_in_one(parts, w)
    }
  }

  var survey = Survey {}
  sources = sources_of_doubt(terms, goal, edit bounds)
  for id in sources {
    if bounds.possible_arms(terms.all[id]).size > 1 {
      return split_cases(terms, id, region, edit bounds)
    }

    survey.visit(terms, id, edit bounds)
  }

  // An assumption ties its variables together, which is as good as using them twice.
  for test, _ in region.assumptions {
    invariant bounds.keeps(old bounds)
    invariant every w: World {
      if (old bounds).is_of(terms)
          and (old bounds).covers(w)
          and region.has(w)
          and w.defines(goal) {
        survey.is_defined(w)
      }
    }

    if as_cut(terms, test) is not none { continue }
    survey.visit(terms, test, edit bounds)
    survey.visit(terms, test, edit bounds)
  }

  if loosest_layer(terms, survey, edit bounds) is some(layer) {
    parts = Set.of(terms.parts_of([layer]))
    if survey.cases.keys().first_where(id => parts.has(id)) is some(id) {
      return split_cases(terms, id, region, edit bounds)
    }

    if widest(terms, terms.variables_in([layer]), bounds) is some(index)
        and fraction.one.is_below(share(terms, index, bounds).times(fraction.whole(focus_parts))) {
      return halve(terms, index, region, bounds.ranges[index])
    }
  }

  for least_uses in [2, 1] {
    variables =
      survey.variables_used(terms, least_uses).filter(index => can_halve(terms, index, bounds))
    wanted = Set.of(variables)
    case = survey.cases.keys().first_where(id => {
      least_uses == 1 or work.is_spent() or terms.variables_in([id]).any(index => wanted.has(index))
    })

    if case is some(id) { return split_cases(terms, id, region, edit bounds) }
    index = widest(terms, variables, bounds) else continue
    return halve(terms, index, region, bounds.ranges[index])
  }

  none
}

// The innermost layer whose bounds don't show its sign or its size. That spoils the bounds on all
// that come after it, and splitting their other inputs wouldn't help. A weighted sum is no looser
// than its inputs are.
fn loosest_layer(terms: Terms, survey: Survey, edit bounds: Bounds) -> TermId? {
  claim bounds.keeps(old bounds)

  for id in survey.uses.keys().filter(each => terms.all[each] is :layer(_)).sorted() {
    if terms.all[id] is :layer(body) and bounds.is_weighted_sum(body) { continue }
    range = bounds.of(id)
    if range.has_both_signs() or range.low is none or range.high is none { return id }
  }

  none
}

// The variable that has the most of its range left, if any can be halved.
fn widest(terms: Terms, variables: [Size], bounds: Bounds) -> Size? {
  candidates = variables.filter(index => can_halve(terms, index, bounds))
  var found = try candidates.first()
  for index in candidates {
    if share(terms, found, bounds).is_below(share(terms, index, bounds)) { found = index }
  }

  found
}

// The goal's factors that may have either sign. The size of the others makes no difference.
fn sources_of_doubt(terms: Terms, goal: TermId, edit bounds: Bounds) -> List<TermId> {
  claim bounds.keeps(old bounds)
  claim every w: World {
    if (old bounds).is_of(terms) and (old bounds).covers(w) and w.defines(goal) {
      are_defined(result, w)
    }
  }

  var sources = List<TermId>(), waiting: List<TermId> = [goal], seen = Set<TermId>()
  while waiting.pop() is some(id) {
    invariant bounds.keeps(old bounds)
    invariant every w: World {
      if (old bounds).is_of(terms) and (old bounds).covers(w) and w.defines(goal) {
        are_defined(sources, w) and are_defined(waiting, w)
      }
    }

    if not seen.add(id) { continue }
    factors = doubtful_factors(terms.all[id], edit bounds)
    if factors.is_empty() { sources.push(id) } else { waiting.extend(factors) }
  }

  sources
}

fn doubtful_factors(term: Term, edit bounds: Bounds) -> List<TermId> {
  claim bounds.keeps(old bounds)
  claim every w: World {
    if (old bounds).covers(w) and term.worth(w) is not none { are_defined(result, w) }
  }

  if term is not :product(_, _) | :quotient(_, _) | :power(_, _) {
    return if bounds.possible_arms(term) is [arm] { [arm] } else { [] }
  }

  var factors = List<TermId>()
  for each in term.operands() {
    if bounds.of(each).has_both_signs() { factors.push(each) }
  }

  factors
}

type Survey {
  uses: Map<TermId, Int> = Map(),  // Counted as far as 2.
  cases: Set<TermId> = Set(),  // Undecided branches and bends that are worked out on every page.
}

spec fn Survey.is_defined(self, w: World) -> Bool {
  every id in @cases { w.defines(id) }
}

// A term to visit, and whether it's worked out on every page.
type Use = (TermId, Bool)

spec fn are_true(uses: [Use], w: World) -> Bool {
  every use in uses { not use.1 or w.defines(use.0) }
}

// A case inside an arm that may not be taken isn't listed, since its test may be undefined on some
// pages, and those would be in none of the parts.
fn Survey.visit(edit self, terms: Terms, root: TermId, edit bounds: Bounds) {
  claim bounds.keeps(old bounds)
  claim every w: World {
    if (old bounds).is_of(terms)
        and (old bounds).covers(w)
        and (old self).is_defined(w)
        and w.defines(root) {
      @is_defined(w)
    }
  }

  var waiting: List<Use> = [(root, true)]
  while waiting.pop() is some((id, is_always_used)) {
    invariant bounds.keeps(old bounds)
    invariant every w: World {
      if (old bounds).is_of(terms)
          and (old bounds).covers(w)
          and (old self).is_defined(w)
          and w.defines(root) {
        @is_defined(w) and are_true(waiting, w)
      }
    }

    edit uses = @uses.get_or_insert(id, 0)
    if uses == 2 { continue }
    uses += 1
    Work.spend(150)
    term = terms.all[id]
    arms = bounds.possible_arms(term)
    if arms.size > 1 and term is :branch(test, _) | :bend(_, test, _, _) {
      if is_always_used { _ = @cases.add(id) }
      waiting.append(arms.map(arm => (arm, false)))
      waiting.push((test, is_always_used))
    } else {
      operands = if arms.is_empty() { term.operands() } else { arms }
      waiting.append(operands.map(operand => (operand, is_always_used)))
    }
  }
}

fn Survey.variables_used(self, terms: Terms, least_uses: Int) -> List<Size> {
  @uses
    .filter_map((id, uses) => if uses >= least_uses and terms.all[id] is :variable(index) {
      index
    } else {
      none
    })
    .sorted()
}

fn share(terms: Terms, index: Size, bounds: Bounds) -> Fraction {
  declared = terms.variables[index]
  bounds.ranges[index].width().over(declared.high.minus(declared.low))
}

fn can_halve(terms: Terms, index: Size, bounds: Bounds) -> Bool {
  least_share = fraction.whole(10).power(finest_digits).inverse()
  not bounds.ranges[index].width().is_zero() and least_share.is_below(share(terms, index, bounds))
}

// `narrowed` guides where to cut. The parts keep the region's own ends, which are rounder numbers.
fn halve(terms: Terms, index: Size, region: Region, narrowed: Range) -> List<Region> {
  claim every w: World {
    if terms.is_page(w) and region.has(w) { is_in_one(result, w) }
  }

  is_whole = terms.variables[index].is_whole
  middle = narrowed.middle(is_whole)
  Range { low, high } = region.ranges[index]
  next = if is_whole { middle.floor().plus(fraction.one) } else { middle }
  parts: List<Region> = [
    region.with_range(index, Range { low, high: middle }),
    region.with_range(index, Range { low: next, high }),
  ]

  prove every w: World {
    if terms.is_page(w) and region.has(w) { parts[0].has(w) or parts[1].has(w) }
  }

  parts
}

fn split_cases(terms: Terms, id: TermId, region: Region, edit bounds: Bounds) -> List<Region> {
  claim every w: World {
    if (old bounds).is_of(terms) and (old bounds).covers(w) and region.has(w) and w.defines(id) {
      is_in_one(result, w)
    }
  }

  (test, cases): (TermId, List<List<Side>>) = match terms.all[id] {
    :bend(_, test, _, _) => (test, [[:below, :at], [:above, :at]])
    :branch(test, arms) => (test, group_by_arm(bounds.possible_sides(test), arms))
    else => panic("only a branch or a bend has cases")
  }

  var parts = List<Region>()
  for done, sides in cases {
    invariant every w: World {
      if terms.is_page(w)
          and region.has(w)
          and w.of(test) is some(x)
          and has_side(cases[..done], side_of(x)) {
        is_in_one(parts, w)
      }
    }

    parts.push(region.assuming(terms, test, signs_of(sides)))
  }

  parts
}

spec fn has_side(cases: [List<Side>], side: Side) -> Bool {
  any sides in cases { sides.has(side) }
}

// Puts neighboring sides together if they take the same arm.
fn group_by_arm(sides: [Side], arms: Arms) -> List<List<Side>> {
  claim every side in sides { has_side(result, side) }

  sides.chunks_by(side => arms.on(side)).map(run => copy run)
}
