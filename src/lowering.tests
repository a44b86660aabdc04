import ./bounds { Bounds }
import ./fraction { whole }
import ./parser
import ./region { Range, Region }

const declarations = """
  signal x: -3 to 3, any
  signal y: -3 to 3, any
  curve peak = (-2, 0), (0, 4), (1, 4), (3, 1)
  steps tier = (0, 5), (1, 6), (2, 7)

  """

test "a term has the same value as its expression" {
  expression = each(
    "(x - 2 * y)^3 / (y^2 + 1) - -x",
    "min(x, y) + 10 * max(1, y - x) + 100 * abs(x)",
    "peak(x + y / 2) * tier(-x)",
    "if 1 > x and y != x or 2 * y <= x then x else if y == 2 then 10 else 20",
    "if x != 0 then y / x else peak(2)",
  )

  parsed = parser.parse("{declarations}score = {expression}")
  lowered = lower(parsed)
  for x in -3..=3 {
    for y in -3..=3 {
      page: formula.Page = [whole(x), whole(y)]
      only_page = Region { ranges: page.map(value => Range { low: value, high: value }) }
      var at_page = Bounds.within(lowered.terms, only_page) else panic("it has a page")
      expect at_page.of(lowered.values[parsed.score]).only_value()
        == parsed.score_of(page).fraction()
    }
  }
}

test "a curve's bounds are its lowest and highest points" {
  parsed = parser.parse("{declarations}score = peak(x)")
  lowered = lower(parsed)
  var everywhere =
    Bounds.within(lowered.terms, Region.declared(lowered.terms)) else panic("it has pages")
  range = everywhere.of(lowered.values[parsed.score])
  expect range.low == whole(0) and range.high == whole(4)
}
