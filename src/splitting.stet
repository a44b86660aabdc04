// Chooses how to split a region in which a term's bounds are too loose to show its sign.
//
// Bounds are only loose where a variable is used twice, as in x * (2 - x), so those variables are
// the ones worth splitting. Any choice is sound, as long as the parts cover the region.
import ./bounds { Bounds }
import ./fraction { Fraction }
import ./region { Range, Region, as_cut, signs_of }
import ./terms { Side, TermId, Terms }

// A range isn't split again once it has shrunk by this many powers of ten.
const finest_digits = 30

// Returns parts that cover the region, or none if there's nothing left to split.
pub fn split(terms: Terms, goal: TermId, region: Region, edit bounds: Bounds) -> List<Region>? {
  var survey = Survey {}
  for id in sources_of_doubt(terms, goal, edit bounds) {
    if bounds.possible_arms(terms.all[id]).size > 1 {
      return split_cases(terms, id, region, edit bounds)
    }

    survey.visit(terms, id, edit bounds)
  }

  // An assumption ties its variables together, which is as good as using them twice.
  for test, _ in region.assumptions {
    if as_cut(terms, test) is not none { continue }
    for _ in 0..2 { survey.visit(terms, test, edit bounds) }
  }

  for least_uses in [2, 1] {
    variables =
      survey.variables_used(terms, least_uses).filter(index => can_halve(terms, index, bounds))
    wanted = Set.of(variables)
    case = survey.cases.keys().first_where(id => {
      least_uses == 1 or terms.variables_in([id]).any(index => wanted.has(index))
    })

    if case is some(id) { return split_cases(terms, id, region, edit bounds) }
    var widest = variables.first() else continue
    for index in variables {
      if share(terms, widest, bounds).is_below(share(terms, index, bounds)) { widest = index }
    }

    return halve(terms, widest, region, bounds.ranges[widest])
  }

  none
}

// The goal's factors that may have either sign. The size of the others makes no difference.
fn sources_of_doubt(terms: Terms, goal: TermId, edit bounds: Bounds) -> List<TermId> {
  var sources = List<TermId>(), waiting: List<TermId> = [goal], seen = Set<TermId>()
  while waiting.pop() is some(id) {
    if not seen.add(id) { continue }
    term = terms.all[id]
    factors = match term {
      :product(_, _) | :quotient(_, _) | :power(_, _) =>
        term.operands().filter(each => bounds.of(each).has_both_signs())
      else => if bounds.possible_arms(term) is [arm] { [arm] } else { [] }
    }

    if factors.is_empty() { sources.push(id) } else { waiting.extend(factors) }
  }

  sources
}

type Survey {
  uses: Map<TermId, Int> = Map(),  // Counted as far as 2.
  cases: Set<TermId> = Set(),  // Undecided branches and bends that are worked out on every page.
}

// A case inside an arm that may not be taken isn't listed, since its test may be undefined on some
// pages, and those would be in none of the parts.
fn Survey.visit(edit self, terms: Terms, root: TermId, edit bounds: Bounds) {
  var waiting: List<(TermId, Bool)> = [(root, true)]
  while waiting.pop() is some((id, is_always_used)) {
    edit uses = @uses.get_or_insert(id, 0)
    if uses == 2 { continue }
    uses += 1
    term = terms.all[id]
    arms = bounds.possible_arms(term)
    if arms.size > 1 and term is :branch(test, _) | :bend(_, test, _, _) {
      if is_always_used { _ = @cases.add(id) }
      for arm in arms { waiting.push((arm, false)) }
      waiting.push((test, is_always_used))
    } else {
      for operand in if arms.is_empty() { term.operands() } else { arms } {
        waiting.push((operand, is_always_used))
      }
    }
  }
}

fn Survey.variables_used(self, terms: Terms, least_uses: Int) -> List<Size> {
  @uses
    .filter_map((id, uses) => if uses >= least_uses and terms.all[id] is :variable(index) {
      index
    } else {
      none
    })
    .sorted()
}

fn share(terms: Terms, index: Size, bounds: Bounds) -> Fraction {
  declared = terms.variables[index]
  bounds.ranges[index].width().over(declared.high.minus(declared.low))
}

fn can_halve(terms: Terms, index: Size, bounds: Bounds) -> Bool {
  least_share = fraction.whole(10).power(finest_digits).inverse()
  not bounds.ranges[index].width().is_zero() and least_share.is_below(share(terms, index, bounds))
}

// `narrowed` guides where to cut. The parts keep the region's own ends, which are rounder numbers.
fn halve(terms: Terms, index: Size, region: Region, narrowed: Range) -> List<Region> {
  is_whole = terms.variables[index].is_whole
  middle = narrowed.middle(is_whole)
  Range { low, high } = region.ranges[index]
  [
    region.with_range(index, Range { low, high: middle }),
    region.with_range(index, Range {
      low: if is_whole { middle.plus(fraction.one) } else { middle },
      high,
    }),
  ]
}

fn split_cases(terms: Terms, id: TermId, region: Region, edit bounds: Bounds) -> List<Region> {
  match terms.all[id] {
    :bend(_, test, _, _) => {
      [Side.below, Side.above].map(side => region.assuming(terms, test, signs_of([side, :at])))
    }
    :branch(test, arms) => {
      sides = bounds.possible_sides(test)
      sides.chunks_by(side => arms.on(side)).map(run => region.assuming(terms, test, signs_of(run)))
    }
    else => panic("only a branch or a bend has cases")
  }
}
