// Bounds the values that terms take in a region. A bound covers each page where its term is
// defined.
import ./fraction
import ./interval { Interval }
import ./polynomial { Atom, Polynomial, atom }
import ./region { Range, Region, as_cut }
import ./terms { Side, Term, TermId, Terms }

part algebra

// Narrowing could creep on forever, so it stops after this many passes.
const narrowing_passes = 2

pub type Bounds {
  terms: read Terms,
  // The region's ranges, less some values that its assumptions rule out.
  pub readonly ranges: List<Range>,
  limits: Map<TermId, Interval>,  // What's assumed of terms, or follows from that.
  known: Map<TermId, Interval> = Map(),
  forms: Map<TermId, Form> = Map(),
  facts: List<Fact> = [],
}

// Returns none if the region is found to have no pages.
pub fn Bounds.within(terms: Terms, region: Region) -> Bounds? {
  if region.ranges.any(range => range.high.is_below(range.low)) { return none }
  var bounds = Bounds { terms, ranges: region.ranges, limits: region.assumptions }
  tests = region.assumptions.keys().sorted()
  slanted = tests.filter(test => as_cut(terms, test) is none)
  for pass in 0..=narrowing_passes {
    bounds.known.clear()
    bounds.forms.clear()
    bounds.facts.clear()
    for test in tests {
      if bounds.of(test).is_empty() { return none }
      bounds.add_fact(test)
    }

    if pass == narrowing_passes or slanted.is_empty() { break }
    if not bounds.narrow(slanted) { return none }
  }

  bounds
}

pub fn Bounds.of(edit self, id: TermId) -> Interval {
  if @known.get(id) is some(range) { return range }
  var range = @combine(copy @terms.all[id])
  if @terms.all[id] is :sum(_, _) and @is_worth_tightening(range) { range = @tightened(id, range) }
  if @limits.get(id) is some(limit) { range = range.intersection(limit) }
  @known[id] = range
  range
}

fn Bounds.combine(edit self, term: Term) -> Interval {
  match term {
    :constant(value) => interval.exactly(value)
    :variable(index) => interval.between(@ranges[index].low, @ranges[index].high)
    :sum(a, b) => @of(a).plus(@of(b))
    :product(a, b) => @of(a).times(@of(b))
    :quotient(a, b) => @of_quotient(a, b)
    :power(base, exponent) => @of(base).power(exponent)
    :curve(_, body, _, _) => @of(body)
    :between(exact, a, b) => @of(exact).intersection(@of(a).hull(@of(b)))
    :bend(:least, _, _, _) => @join_arms(term, (a, b) => a.min(b))
    :bend(:greatest, _, _, _) => @join_arms(term, (a, b) => a.max(b))
    :bend(:either, _, _, _) | :branch(_, _) => @join_arms(term, (a, b) => a.union(b))
  }
}

fn Bounds.of_quotient(edit self, top: TermId, bottom: TermId) -> Interval {
  inverse = @of(bottom).inverse()
  plain = @of(top).times(inverse)

  // Rankers often saturate a signal as x / (x + k). Writing that as 1 - k / (x + k) shows that it's
  // below 1.
  :sum(a, b) = copy @terms.all[bottom] else return plain
  rest = if a == top { b } else if b == top { a } else { return plain }
  plain.intersection(interval.exactly(fraction.one).minus(@of(rest).times(inverse)))
}

inline fn Bounds.join_arms(
  edit self,
  term: Term,
  join: fn(Interval, Interval) -> Interval,
) -> Interval {
  arms = @possible_arms(term)
  var range = @of(arms[0])
  for arm in arms[1..] { range = join(range, @of(arm)) }
  range
}

// The sides of zero that a test may be on. If it can have no value at all, any side will do.
pub fn Bounds.possible_sides(edit self, test: TermId) -> List<Side> {
  range = @of(test)
  var sides = List<Side>()
  if range.may_be_negative() { sides.push(:below) }
  if range.may_be_zero() or range.is_empty() { sides.push(:at) }
  if range.may_be_positive() { sides.push(:above) }
  sides
}

// The different terms that this one may pass on as its value. It's empty for arithmetic.
pub fn Bounds.possible_arms(edit self, term: Term) -> List<TermId> {
  match term {
    :branch(test, arms) => Set.of(@possible_sides(test).map(side => arms.on(side))).keys()
    :bend(_, test, below, above) => {
      range = @of(test)
      if range.has_both_signs() {
        [below, above]
      } else if range.may_be_negative() {
        [below]
      } else {
        [above]
      }
    }
    :curve(_, body, _, _) => [body]
    :between(exact, _, _) => [exact]
    :constant(_) | :variable(_) | :sum(_, _) | :product(_, _) | :quotient(_, _) | :power(_, _) => []
  }
}

// Passes what's assumed of these tests down to their operands, and so to the variables. Returns
// false if that leaves no pages. It never enters an arm that may not be taken.
fn Bounds.narrow(edit self, tests: [TermId]) -> Bool {
  for id in reverse @terms.parts_of(tests) {
    if not @limits.has(id) { continue }
    range = @of(id).intersection(@limits[id])
    if range.is_empty() { return false }
    term = copy @terms.all[id]
    match term {
      :variable(index) => if not @narrow_variable(index, range) { return false }
      :sum(a, b) => {
        @limit(a, range.minus(@of(b)))
        @limit(b, range.minus(@of(a)))
      }
      :product(a, b) => for (factor, other) in [(a, b), (b, a)] {
        if not (range.may_be_zero() and @of(other).may_be_zero()) {
          @limit(factor, range.times(@of(other).inverse()))
        }
      }
      :quotient(a, b) => {
        @limit(a, range.times(@of(b)))
        if not range.may_be_zero() { @limit(b, @of(a).times(range.inverse())) }
      }
      else => if @possible_arms(term) is [arm] { @limit(arm, range) }
    }
  }

  true
}

fn Bounds.limit(edit self, id: TermId, range: Interval) {
  @limits[id] = range.intersection(@limits.get(id) else range)
}

fn Bounds.narrow_variable(edit self, index: Size, range: Interval) -> Bool {
  (some(low), some(high)) = (range.low, range.high) else panic("a variable's range is finite")
  @ranges[index] = if @terms.variables[index].is_whole {
    Range { low: low.ceiling(), high: high.floor() }
  } else {
    Range { low, high }
  }

  not @ranges[index].high.is_below(@ranges[index].low)
}
