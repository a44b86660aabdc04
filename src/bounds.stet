// Bounds the values that terms take in a region. A bound covers each page where its term is
// defined.
import ./formula { Operator }
import ./fraction { Fraction, Length }
import ./functions { Function }
import ./interval { Interval }
import ./number { Number }
import ./polynomial { Atom, Polynomial, atom }
import ./region { Range, Region, are_in, are_met, as_cut }
import ./rounding
import ./terms { Side, Term, TermId, Terms, side_of }
import ./work { Work }
import ./world { World }

part algebra, calls, proofs/bounds

// Narrowing could creep on forever, so it stops after this many passes.
const narrowing_passes = 2

// Exact bounds would grow several times longer with each layer.
const layer_digits = 9

// A term may be far deeper than its formula, and the stack only has room for a few times this.
const deepest_recursion = 10_000

// Comparing two calls' inputs takes about as much stack as this many terms do.
const depth_of_a_gap = 10

pub type Bounds {
  terms: read Terms,
  // The region's ranges, less some values that its assumptions rule out.
  pub readonly ranges: List<Range>,
  limits: Map<TermId, Interval>,  // What's assumed of terms, or follows from that.
  digits: Size,
  known: Map<TermId, Interval> = Map(),
  forms: Map<TermId, Form> = Map(),
  facts: List<Fact> = [],
  gaps: Map<(TermId, TermId), Interval> = Map(),  // Between the inputs of two calls.
  depth: Int = 0,                                 // How many terms are being worked on.
}

// All that it holds is true of this page.
pub spec fn Bounds.covers(self, w: World) -> Bool {
  opaque

  claim if result { @terms.is_page(w) and are_in(@ranges, w) }

  @terms.is_page(w)
    and are_in(@ranges, w)
    and are_met(@limits, w)
    and are_known(@known, w)
    and are_forms(@forms, w)
    and are_facts(@facts, w)
}

// It has the same terms as `earlier`, and still covers every page that that did.
pub spec fn Bounds.keeps(self, earlier: Bounds) -> Bool {
  identical(@terms, earlier.terms) and every w: World {
    if earlier.covers(w) { @covers(w) }
  }
}

pub spec fn Bounds.is_of(self, terms: Terms) -> Bool { identical(@terms, terms) }

// Returns none if the region is found to have no pages.
pub fn Bounds.within(terms: Terms, region: Region) -> Bounds? {
  claim if result is some(bounds) { bounds.is_of(terms) }
  claim every w: World {
    if terms.is_page(w) and region.has(w) { result is some(bounds) and bounds.covers(w) }
  }

  Work.spend(200 + 10 * region.ranges.size + 100 * region.assumptions.size)
  for range in region.ranges {
    if range.high.is_below(range.low) { return none }
  }

  var bounds = Bounds {
    terms,
    ranges: region.ranges,
    limits: region.assumptions,
    digits: region.digits,
  }

  tests = region.assumptions.keys().sorted()

  slanted = tests.filter(test => as_cut(terms, test) is none)
  for pass in 0..=narrowing_passes {
    if not bounds.start_from(tests) { return none }
    if pass == narrowing_passes or slanted.is_empty() { break }
    if not bounds.narrow(slanted) { return none }
  }

  bounds
}

// Forgets all that it has worked out, and notes these tests' facts. Returns false if one of them
// can have no value.
fn Bounds.start_from(edit self, tests: [TermId]) -> Bool {
  claim identical(@terms, old @terms)
  claim every w: World {
    if (old self).covers(w) and every test in tests { w.defines(test) } { result and @covers(w) }
  }

  @known.clear()
  @forms.clear()
  @facts.clear()
  @gaps.clear()
  for test in tests {
    invariant every w: World {
      if (old self).covers(w) and every each in tests { w.defines(each) } { @covers(w) }
    }

    if @of(test).is_empty() { return false }
    @add_fact(test)
  }

  true
}

pub fn Bounds.of(edit self, id: TermId) -> Interval {
  claim @keeps(old self)
  claim every w: World {
    if (old self).covers(w) and w.of(id) is some(x) { result.has(x) }
  }

  if @known.get(id) is some(range) { return range }
  if work.is_spent() { return interval.everything }
  Work.spend(150 + @facts.size)
  @descend_into(id)
  var range = @combine(copy @terms.all[id]).affordable()
  if @terms.all[id] is :sum(_, _) and @is_worth_tightening(range) { range = @tightened(id, range) }
  if @limits.get(id) is some(limit) { range = range.intersection(limit) }
  range = range.affordable()
  @remember(id, range)
  @ascend()
  range
}

// At the deepest level, it works out the term's parts from the bottom up, so that each finds its
// operands already known.
fn Bounds.descend_into(edit self, id: TermId) {
  claim @keeps(old self)

  @depth += 1
  if @depth != deepest_recursion { return }
  for each in @terms.parts_of(@terms.all[id].operands()) {
    _ = @of(each)
    _ = @form_of(each)
  }
}

fn Bounds.ascend(edit self) {
  claim @keeps(old self)

  @depth -= 1
}

fn Bounds.remember(edit self, id: TermId, take range: Interval) {
  claim identical(@terms, old @terms)
  claim every w: World {
    if (old self).covers(w) and (w.of(id) is not some(x) or range.has(x)) { @covers(w) }
  }

  @known[id] = range
}

fn Bounds.combine(edit self, term: Term) -> Interval {
  claim @keeps(old self)
  claim every w: World {
    if (old self).covers(w) and term.worth(w) is some(x) { result.has(x) }
  }

  match term {
    :constant(value) => interval.exactly(value)
    :variable(index) => interval.between(@ranges[index].low, @ranges[index].high)
    :sum(a, b) => @of(a).plus(@of(b))
    :product(a, b) => @of(a).times(@of(b))
    :quotient(a, b) => @of_quotient(a, b)
    :power(base, exponent) => @of(base).affordable_power(exponent)
    :call(function, argument) => @of_call(function, argument)
    :curve(_, _, body, _, _) => @of(body)
    :between(exact, a, b) => @of(exact).intersection(@of_span(a, b))
    :bend(_, _, _, _) | :branch(_, _) => @of_arms(term)
    :layer(body) => shortened(@of_layer(body))
  }
}

fn shortened(range: Interval) -> Interval {
  claim every x: Number {
    if range.has(x) { result.has(x) }
  }

  if not rounding.length_for(range).is_affordable(count: 2) { return range.coarse() }
  rounding.outward(range, layer_digits, is_short: end => end.is_small())
}

// Covers all that's between two terms.
fn Bounds.of_span(edit self, a: TermId, b: TermId) -> Interval {
  claim @keeps(old self)
  claim every w: World {
    every x: Number {
      if (old self).covers(w)
          and x.is_among(w.number(a), w.number(b))
          and w.defines(a)
          and w.defines(b) {
        result.has(x)
      }
    }
  }

  @of(a).hull(@of(b))
}

fn Bounds.of_quotient(edit self, top: TermId, bottom: TermId) -> Interval {
  claim @keeps(old self)
  claim every w: World {
    if (old self).covers(w)
        and w.of(top) is some(x)
        and w.of(bottom) is some(y)
        and y != number.zero() {
      result.has(x.over(y))
    }
  }

  // A root's slope has x^r / x in it, whose two parts may both near zero.
  if @terms.all[top] is :call(:power(exponent), base) and base == bottom {
    lower: Function = :power(exponent.minus(fraction.one))
    return lower.image(@of(bottom), @digits)
  }

  inverse = @of(bottom).inverse()
  plain = @of(top).times(inverse)
  if @terms.has_calls and barely_passes_one(plain) {
    return plain.intersection(@of_share(top, bottom))
  }

  // Rankers often saturate a signal as x / (x + k). Writing that as 1 - k / (x + k) shows that it's
  // below 1.
  :sum(a, b) = copy @terms.all[bottom] else return plain
  rest = if a == top { b } else if b == top { a } else { return plain }
  saturated = interval.exactly(fraction.one).minus(@of(rest).times(inverse))
  prove every w: World {
    if (old self).covers(w)
        and w.of(top) is some(x)
        and w.of(bottom) is some(y)
        and y != number.zero() {
      saturated.has(x.over(y))
    }
  } by {
    shares_make_one(w.number(top), w.number(rest))
  }

  plain.intersection(saturated)
}

fn Bounds.of_arms(edit self, term: Term) -> Interval {
  claim @keeps(old self)
  claim every w: World {
    if (old self).covers(w) and term.worth(w) is some(x) { result.has(x) }
  }

  arms = @possible_arms(term)
  var range = @of(arms[0])
  if arms.size == 2 and term is :bend(:least, _, _, _) { return range.min(@of(arms[1])) }
  if arms.size == 2 and term is :bend(:greatest, _, _, _) { return range.max(@of(arms[1])) }
  for i in 1..arms.size {
    invariant @keeps(old self)
    invariant every w: World {
      if (old self).covers(w) {
        every arm in arms[..i] { w.of(arm) is not some(x) or range.has(x) }
      }
    }

    range = range.union(@of(arms[i]))
  }

  range
}

// The sides of zero that a test may be on. If it can have no value at all, any side will do.
pub fn Bounds.possible_sides(edit self, test: TermId) -> List<Side> {
  claim @keeps(old self)
  claim every w: World {
    if (old self).covers(w) and w.of(test) is some(x) { result.has(side_of(x)) }
  }

  range = @of(test)
  var sides = List<Side>()
  if range.may_be_negative() { sides.push(:below) }
  if range.may_be_zero() or range.is_empty() { sides.push(:at) }
  if range.may_be_positive() { sides.push(:above) }
  sides
}

// The different terms that this one may pass on as its value. It's empty for arithmetic.
pub fn Bounds.possible_arms(edit self, term: Term) -> List<TermId> {
  claim result.size <= 1 or term is :branch(_, _) | :bend(_, _, _, _)
  claim every w: World {
    if (old self).covers(w) and term.worth(w) is not none and result.is_empty() {
      term.is_arithmetic()
    }
  }

  claim @keeps(old self)
  claim if term is :bend(_, _, below, above) and result.size > 1 { result == [below, above] }
  claim every w: World {
    if (old self).covers(w) and term.worth(w) is some(x) {
      result.is_empty() or any arm in result { w.of(arm) == x }
    }
  }

  match term {
    :branch(test, arms) => Set.of(@possible_sides(test).map(side => arms.on(side))).keys()
    :bend(_, test, below, above) => {
      range = @of(test)
      if range.has_both_signs() {
        [below, above]
      } else if range.may_be_negative() {
        [below]
      } else {
        [above]
      }
    }
    :curve(_, _, body, _, _) | :layer(body) => [body]
    :between(exact, _, _) => [exact]
    :constant(_) | :variable(_) | :sum(_, _) | :product(_, _) | :quotient(_, _) | :power(_, _) => []
    :call(_, _) => []
  }
}

// Passes what's assumed of these tests down to their operands, and so to the variables. Returns
// false if that leaves no pages. It never enters an arm that may not be taken.
fn Bounds.narrow(edit self, tests: [TermId]) -> Bool {
  claim @keeps(old self)
  claim every w: World {
    if (old self).covers(w) { result }
  }

  for id in reverse @terms.parts_of(tests) {
    if @limits.has(id) and not @narrow_operands(id) { return false }
  }

  true
}

fn Bounds.narrow_operands(edit self, id: TermId) -> Bool {
  require @limits.has(id)
  claim @keeps(old self)
  claim every w: World {
    if (old self).covers(w) { result }
  }

  range = @of(id).intersection(@limits[id]).affordable()
  prove every w: World {
    if (old self).covers(w) { w.of(id) is some(x) and range.has(x) }
  }

  if range.is_empty() { return false }
  term = copy @terms.all[id]
  match term {
    :variable(index) => return @narrow_variable(index, range)
    :sum(a, b) => {
      @narrow_addend(a, b, range)
      @narrow_addend(b, a, range)
    }
    :product(a, b) => {
      @narrow_factor(a, b, range)
      @narrow_factor(b, a, range)
    }
    :quotient(a, b) => @narrow_quotient(a, b, range)
    :call(function, argument) => @limit(argument, function.preimage(range, @digits))
    else => if @possible_arms(term) is [arm] { @limit(arm, range) }
  }

  true
}

fn Bounds.narrow_addend(edit self, id: TermId, other: TermId, sum: Interval) {
  claim identical(@terms, old @terms)
  claim every w: World {
    if (old self).covers(w)
        and w.of(id) is some(x)
        and w.of(other) is some(y)
        and sum.has(x.plus(y)) {
      @covers(w)
    }
  } by {
    number.cancels(w.number(id), w.number(other))
  }

  @limit(id, sum.minus(@of(other)))
}

fn Bounds.narrow_factor(edit self, id: TermId, other: TermId, product: Interval) {
  claim identical(@terms, old @terms)
  claim every w: World {
    if (old self).covers(w)
        and w.of(id) is some(x)
        and w.of(other) is some(y)
        and product.has(x.times(y)) {
      @covers(w)
    }
  } by {
    number.divides(w.number(id), w.number(other))
  }

  if not (product.may_be_zero() and @of(other).may_be_zero()) {
    @limit(id, product.times(@of(other).inverse()))
  }
}

fn Bounds.narrow_quotient(edit self, top: TermId, bottom: TermId, quotient: Interval) {
  claim identical(@terms, old @terms)
  claim every w: World {
    if (old self).covers(w)
        and w.of(top) is some(x)
        and w.of(bottom) is some(y)
        and y != number.zero()
        and quotient.has(x.over(y)) {
      @covers(w)
    }
  } by {
    number.divides(w.number(top), w.number(bottom))
    number.divides(w.number(bottom), w.number(top).over(w.number(bottom)))
  }

  @limit(top, quotient.times(@of(bottom)))
  if not quotient.may_be_zero() { @limit(bottom, @of(top).times(quotient.inverse())) }
}

fn Bounds.limit(edit self, id: TermId, range: Interval) {
  claim identical(@terms, old @terms)
  claim every w: World {
    if (old self).covers(w) and w.of(id) is some(x) and range.has(x) { @covers(w) }
  }

  @limits[id] = range.intersection(@limits.get(id) else range)
}

fn Bounds.narrow_variable(edit self, index: Size, range: Interval) -> Bool {
  claim identical(@terms, old @terms)
  claim every w: World {
    if (old self).covers(w) and range.has(w.at(index)) { result and @covers(w) }
  }

  // Splitting and sampling take many operations on these ends.
  if not range.length().repeated(2).is_affordable(count: 50) { return true }
  own = @ranges[index]
  (low, high) = (own.low.max(range.low else own.low), own.high.min(range.high else own.high))
  @ranges[index] = if @terms.variables[index].is_whole {
    Range { low: low.ceiling(), high: high.floor() }
  } else {
    Range { low, high }
  }

  not @ranges[index].high.is_below(@ranges[index].low)
}
