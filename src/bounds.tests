import random
import ./formula { Signal }
import ./fraction { whole }
import ./interval { ends }
import ./region { signs_of }
import ./terms { Arms }

// Has x and y, which both run from 0 to 10.
fn new_terms() -> Terms {
  Terms(["x", "y"].map(name => Signal {
    name,
    low: whole(0),
    high: whole(10),
    is_whole: false,
    direction: none,
  }))
}

fn bound(terms: Terms, region: Region, id: TermId) -> Text {
  var bounds = Bounds.within(terms, region) else return "no pages"
  ends(bounds.of(id))
}

test "a branch covers each arm that its test allows" {
  var terms = new_terms()
  (x, y) = (terms.variable(0), terms.variable(1))
  test = terms.difference(x, y)
  branch =
    terms.branch(test, Arms { below: terms.negated(x), at: terms.constant(whole(50)), above: y })
  all = Region.declared(terms)
  expect bound(terms, all, branch) == "-10 50"
  expect bound(terms, all.assuming(terms, test, signs_of([:above])), branch) == "0 10"
  expect bound(terms, all.assuming(terms, test, signs_of([:at])), branch) == "50 50"
}

test "an assumption narrows the variables in its test" {
  var terms = new_terms()
  (x, y) = (terms.variable(0), terms.variable(1))
  test = terms.shifted(terms.product(x, y), whole(-40))
  high = Region.declared(terms).assuming(terms, test, signs_of([:above]))
  expect bound(terms, high, x) == "4 10"
  expect bound(terms, high.with_range(1, Range { low: whole(0), high: whole(4) }), x) == "no pages"
}

test "a quotient is unbounded where its divisor nears zero" {
  var terms = new_terms()
  ratio = terms.quotient(terms.variable(0), terms.variable(1))
  expect bound(terms, Region.declared(terms), ratio) == "0 inf"
}

test "a saturating ratio stays below 1" {
  var terms = new_terms()
  x = terms.variable(0)
  ratio = terms.quotient(terms.scaled(whole(3), x), terms.shifted(x, whole(5)))
  expect bound(terms, Region.declared(terms), ratio) == "0 2"
}

test "a term of any depth and shape has bounds" {
  set_time_limit(120s)
  var terms = new_terms(), rng = random.new(0)
  (x, y) = (terms.variable(0), terms.variable(1))
  y_is_one = Region.declared(terms).with_range(1, Range { low: whole(1), high: whole(1) })

  // None of these changes the value.
  var deep = x
  for _ in 0..100_000 {
    deep = match rng.below(5) {
      0 => terms.sum(deep, terms.shifted(y, whole(-1)))
      1 => terms.product(deep, y)
      2 => terms.quotient(deep, y)
      3 => terms.bend(:least, terms.shifted(deep, whole(-20)), deep, terms.constant(whole(20)))
      else => terms.branch(terms.shifted(deep, whole(1)), Arms { below: y, at: y, above: deep })
    }
  }

  gap = terms.difference(deep, x)
  expect bound(terms, y_is_one, deep) == "0 10"
  expect bound(terms, y_is_one, gap) == "0 0"
}

test "a call is bounded by its argument, and narrows it" {
  var terms = new_terms()
  x = terms.variable(0)
  digits = terms.call(:log10, terms.scaled(whole(100), x))
  root = terms.call(:power(whole(1).over(whole(2))), x)
  (digits_test, root_test) = (terms.shifted(digits, whole(-2)), terms.shifted(root, whole(-3)))
  all = Region.declared(terms)
  expect bound(terms, all, digits) == "-inf 3" and bound(terms, all, root) == "0 3.16227766017"
  expect bound(terms, all.assuming(terms, digits_test, signs_of([:above])), x) == "1 10"
  expect bound(terms, all.assuming(terms, root_test, signs_of([:at])), x) == "9 9"
}
