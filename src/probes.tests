// Chooses the pages on which a random formula is tried.
import random
import ./formula { Page }
import ./fraction { Fraction, one, whole }
import ./samples { Axis, Model, Threshold, ratio }

const max_lines = 30

// How many times the gap around a threshold is halved.
const halvings = 12

// The ends, and each quarter from -4 to 8 with a value just to either side of each whole number.
// A wide range also has each tenth whole number.
pub fn grid(axis: Axis) -> List<Fraction> {
  var values: List<Fraction> = [axis.low, axis.high]
  for n in -4..=8 {
    for offset in [-1, 0, 1, 100, 200, 300] { values.push(ratio(400 * n + offset, 400)) }
  }

  for n in 10..=100 by 10 { values.push(whole(n)) }
  in_order(axis, values)
}

// A page for each line of the grid along this signal. If there are too many, it takes some at
// random, and favors those through whole numbers and the ends, where thresholds coincide.
fn line_starts(edit rng: random.Rng, model: Model, signal: Size) -> List<Page> {
  var grids = model.axes.map(axis => grid(axis))
  grids[signal].truncate(1)
  var pages: List<Page> = [[]]
  for values in grids {
    pages = pages.flat_map(page => values.map(value => page + [value]))
    if pages.size <= max_lines { continue }
    (low, high) = (values[0], values[values.size - 1])
    rng.shuffle(edit pages)
    pages[max_lines / 2..].sort_by(page => {
      value = page[page.size - 1]
      not (value.is_whole() or value == low or value == high)
    })

    pages.truncate(max_lines)
  }

  pages
}

pub fn random_value(edit rng: random.Rng, axis: Axis) -> Fraction {
  value = axis.low.plus(axis.high.minus(axis.low).times(ratio(rng.below(43), 42)))
  if axis.is_whole { value.floor() } else { value }
}

pub fn moved(page: [Fraction], signal: Size, value: Fraction) -> Page {
  var other: Page = copy page
  other[signal] = value
  other
}

// Rows of pages in which only this signal changes, and rises. Beside the grid's values, each has
// some at and around the thresholds that it crosses, since a rising score hides a small drop from
// any that are further apart.
pub fn lines(edit rng: random.Rng, model: Model, signal: Size) -> List<List<Page>> {
  values = grid(model.axes[signal])
  line_starts(edit rng, model, signal).map(start => {
    paths = values.map(value => model.visit(moved(start, signal, value)).path)
    var all = copy values
    for i in 1..values.size {
      if paths[i - 1] != paths[i] {
        all.append(close_in(model, moved(start, signal, values[i - 1]), signal, values[i]))
      }
    }

    in_order(model.axes[signal], all).map(value => moved(start, signal, value))
  })
}

// The pages of a line where the score may jump, as their path differs from that of one beside them.
pub fn edges(model: Model, line: [Page]) -> List<Page> {
  paths = line.map(page => model.visit(page).path)
  var found = List<Page>()
  for i, page in line {
    if paths[max(i - 1, 0)..min(i + 2, line.size)].any(path => path != paths[i]) {
      found.push(page)
    }
  }

  found
}

// Returns values around a point between the page and `end` where the path changes. One is the
// point itself if that's a simple fraction.
fn close_in(model: Model, page: Page, signal: Size, end: Fraction) -> List<Fraction> {
  path = model.visit(page).path
  var low = page[signal], high = end
  for _ in 0..halvings {
    middle = low.plus(high).over(whole(2))
    if model.visit(moved(page, signal, middle)).path == path { low = middle } else { high = middle }
  }

  point = simplest_between(low, high)
  gap = high.minus(low)
  [low, high, point, point.minus(gap), point.plus(gap), low.floor(), high.ceiling()]
}

// Pages that are all but touching, on each side of each place where a threshold is reached or left
// between two others.
pub fn crossings(
  model: Model,
  threshold: Threshold,
  signal: Size,
  ends: [Page],
) -> List<(Page, Page)> {
  var found = List<(Page, Page)>(), waiting: List<(Page, Page, Int)> = [(ends[0], ends[1], 0)]
  while waiting.pop() is some((low, high, depth)) {
    sides = [low, high].map(page => model.limit(threshold.gap, page, page)?.sign())
    if depth >= 5 and sides[0] == sides[1] { continue }
    if depth == 100 {
      found.push((low, high))

      // Halving seldom lands on the threshold itself, where the score may differ from both sides.
      point = moved(low, signal, simplest_between(low[signal], high[signal]))
      if model.limit(threshold.gap, point, point) == fraction.zero {
        found.append([(low, point), (point, high)])
      }
    } else {
      middle = moved(low, signal, low[signal].plus(high[signal]).over(whole(2)))
      waiting.append([(low, middle, depth + 1), (middle, high, depth + 1)])
    }
  }

  found
}

fn simplest_between(low: Fraction, high: Fraction) -> Fraction {
  if not high.is_below(low.ceiling()) { return low.ceiling() }
  base = low.floor()
  base.plus(one.over(simplest_between(high.minus(base).inverse(), low.minus(base).inverse())))
}

fn in_order(axis: Axis, values: [Fraction]) -> List<Fraction> {
  var allowed = values.filter(value => axis.allows(value))
  allowed.sort_with((a, b) => a.is_below(b))
  allowed.dedup()
  allowed
}

test "a line lands on a threshold that the grid misses" {
  axis = Axis { name: "x", low: whole(0), high: one, is_whole: false, direction: 1 }
  divisor: samples.Sample = :apply("-", :signal(0), :number(ratio(3, 7)))
  model = Model { axes: [axis], tables: [], lets: [], score: :apply("/", :number(one), divisor) }
  var rng = random.new(0)
  expect lines(edit rng, model, 0)[0].has([ratio(3, 7)])
}
