// Closes in on the place where a threshold is crossed between two pages, and bounds the jump there.
part of cliffs

// Each try at a jump has more digits, and first halves the gap around its threshold again this many
// times.
const digits_to_try: List<Size> = [24, 48, 96, 192, 384]
const halvings = 40

// A threshold that switches an `if` or a table between these two values.
data Switch { node: NodeId, threshold: Threshold, yes: NodeId, no: NodeId }

// The arm that it leaves and the one that it enters, if it held at first or didn't.
fn Switch.arms(self, held: Bool) -> (NodeId, NodeId) {
  if held { (@yes, @no) } else { (@no, @yes) }
}

// The pages that differ from one in just this signal, which is the only variable in their terms. A
// whole signal takes the values in between too.
type Line {
  formula: read Formula,
  signal: Size,
  page: Page,
  lowered: Lowered,
  unheld: List<TermId> = [],  // Each node's term, if no branch is held to an arm.
}

fn Line.new(formula: Formula, signal: Size, take page: Page) -> Line {
  terms = Terms([Signal { ..formula.signals[signal], is_whole: false }])
  var line = Line { formula, signal, page, lowered: Lowered { terms } }
  _ = line.follow(Route())
  line.unheld = line.lowered.values
  line
}

// Gives each node the term that it has if the branches on a route are held to their arms, and
// returns the score's. With a gap, that only has to be right at its crossing.
fn Line.follow(edit self, route: Route, gap: Range? = none) -> TermId {
  Work.spend(60 * @formula.nodes.size)
  @lowered.values.clear()
  for id, node in @formula.nodes {
    value = match node.expression {
      :signal(index) if index == @signal => @lowered.terms.variable(0)
      :signal(index) => @lowered.terms.constant(@page[index])
      :branch(_, _, _) if route.get(id) is some(arm) => @lowered.values[arm]
      :binary(:divide, top, bottom) if gap is some(near) =>
        @limit_of_quotient(@lowered.values[top], @lowered.values[bottom], near)
      else => @lowered.lower_expression(node.expression, @formula)
    }

    @lowered.values.push(value)
  }

  @lowered.values[@formula.score]
}

// A guard often hides 0 / 0, which nears the quotient of the slopes, by L'Hôpital's rule.
fn Line.limit_of_quotient(edit self, top: TermId, bottom: TermId, gap: Range) -> TermId {
  if not [gap.low, gap.high].any(end => [bottom, top].all(id => @nears_zero(id, end, gap))) {
    return @lowered.terms.quotient(top, bottom)
  }

  slopes = slopes_of(edit @lowered.terms, [top, bottom], 0)
  @lowered.terms.quotient(slopes[top], slopes[bottom])
}

// A term that has a pole at this end has no bounds in the gap, whatever they are at the end.
fn Line.nears_zero(self, id: TermId, end: Fraction, gap: Range) -> Bool {
  @bounds_of(id, Range { low: end, high: end }, usual_digits).only_value() == fraction.zero
    and Amount.of(:within(@bounds_of(id, gap, usual_digits))) is not none
}

fn Line.read(self, value: Fraction) -> Reading {
  var page = copy @page
  page[@signal] = value
  estimates.read_page(@formula, page, most_digits_for_a_page)
}

fn Line.bounds_of(self, id: TermId, range: Range, digits: Size) -> Interval {
  var bounds = Bounds.within(@lowered.terms, Region { ranges: [range], digits })
    else panic("it assumes nothing")
  bounds.of(id)
}

// Whether the score surely jumps the wrong way where this switch is crossed.
fn Line.is_cliff(edit self, switch: Switch, held: Bool, between: Range) -> Bool {
  @lowered.values = @unheld
  yes = @lowered.terms.constant(one)
  truth = @lowered.choose(switch.threshold, yes, zero)
  var gap = between
  for digits in digits_to_try {
    if work.is_spent() { break }
    gap = @close_in(truth, held, gap, digits)
    if @does_harm(switch, held, gap, digits) is some(answer) { return answer }
  }

  false
}

// Narrows the gap in which a threshold is crossed. `truth` is 1 where it holds, and 0 elsewhere.
fn Line.close_in(self, truth: TermId, held: Bool, between: Range, digits: Size) -> Range {
  var gap = between, misses = 0
  for _ in 0..halvings {
    // No digits settle ln(x) / ln(2) >= 3 at 8, so after a miss it tries a value that isn't round.
    value = if misses == 0 {
      gap.middle(is_whole: false)
    } else {
      gap.low.plus(gap.width().times(fraction.whole(3)).over(fraction.whole(7)))
    }

    if @bounds_of(truth, Range { low: value, high: value }, digits).only_value() is some(known) {
      if (known == one) == held { gap.low = value } else { gap.high = value }
      misses = 0
    } else {
      misses += 1
    }

    if misses > 1 or work.is_spent() { break }
  }

  gap
}

// Bounds the jump in a narrow gap, as the score with the arms that are taken just after it, less
// the score with those just before. So no slope counts, however steep. Other thresholds may be
// crossed there too, so both the whole jump and this switch's part in it have to be wrong. Returns
// none if the bounds don't say.
fn Line.does_harm(edit self, switch: Switch, held: Bool, gap: Range, digits: Size) -> Bool? {
  sides = [@read(gap.low), @read(gap.high)]
  if sides.any(side => side.values[@formula.score].range() is none)
      or sides[0].holds(switch.threshold) != held
      or sides[1].holds(switch.threshold) != not held {
    return false
  }

  routes = [arms_taken(@formula, sides[0]), arms_taken(@formula, sides[1])]
  if not try @is_worse(routes[0], routes[1], gap, digits) { return false }
  var answer: Bool? = false
  for route in routes {
    var before = copy route, after = copy route
    (before[switch.node], after[switch.node]) = switch.arms(held)
    match @is_worse(before, after, gap, digits) {
      some(true) => return true
      some(false) => {}
      none => answer = none
    }
  }

  answer
}

// The arm that each branch takes.
type Route = Map<NodeId, NodeId>

fn arms_taken(formula: Formula, reading: Reading) -> Route {
  var route = Route()
  for id, node in formula.nodes {
    if reading.arm_taken(node.expression) is some(arm) { route[id] = arm }
  }

  route
}

// Whether changing from one route to another moves the score the wrong way, throughout the gap.
fn Line.is_worse(edit self, before: Route, after: Route, gap: Range, digits: Size) -> Bool? {
  (from, to) = (@follow(before, gap), @follow(after, gap))
  gain = if @formula.signals[@signal].direction == :increasing {
    @lowered.terms.difference(to, from)
  } else {
    @lowered.terms.difference(from, to)
  }

  range = @bounds_of(gain, gap, digits)
  if range.is_empty() or not range.may_be_negative() { return false }

  // A jump may be too tiny to write. But beside a pole, a change may only near zero, as exp(-1 / x)
  // does at 0.
  if range.high is some(high) and high.sign() < 0 { return true }
  if range.may_be_positive() or range.may_be_zero() or @may_have_a_pole(gain, gap) {
    none
  } else {
    true
  }
}

fn Line.may_have_a_pole(self, root: TermId, gap: Range) -> Bool {
  @lowered.terms.parts_of([root]).any(
    id => @lowered.terms.all[id] is :quotient(_, input) | :call(:ln | :log10, input)
      and @bounds_of(input, gap, usual_digits).may_be_zero()
  )
}
