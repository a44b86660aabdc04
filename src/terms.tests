import ./fraction { whole }

test "simple algebra is done as terms are made" {
  var terms = Terms([])
  (x, y) = (terms.variable(0), terms.variable(1))
  expect terms.sum(x, y) == terms.sum(y, x)
  expect terms.difference(x, x) == zero and terms.product(zero, y) == zero
  expect terms.product(terms.scaled(whole(2), x), x) == terms.scaled(whole(2), terms.power(x, 2))
  expect terms.shifted(terms.shifted(x, whole(3)), whole(-3)) == x
}

test "a branch inside another with the same test is already decided" {
  var terms = Terms([])
  (x, y) = (terms.variable(0), terms.variable(1))
  inner = terms.branch(x, Arms { below: y, at: zero, above: y })
  expect terms.branch(x, Arms { below: zero, at: inner, above: zero }) == zero
}

test "every spelling of a threshold has the same test" {
  var terms = Terms([])
  (x, y) = (terms.variable(0), terms.variable(1))
  plain = terms.compare(terms.sum(x, y), terms.constant(whole(5)))
  doubled = terms.compare(terms.scaled(whole(-2), terms.shifted(y, whole(-5))), terms.sum(x, x))
  expect plain.test == doubled.test and not plain.is_reversed and doubled.is_reversed
  expect terms.compare(terms.sum(x, y), terms.shifted(terms.sum(y, x), whole(1))).test
    == terms.constant(whole(-1))
}
