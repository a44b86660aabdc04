type Tiny = Int where -3 <= it <= 3
type Exponent = Int where 0 <= it <= 3

// A coefficient, and the powers of the atoms 0 and 1.
data Entry { coefficient: Tiny, x: Exponent, y: Exponent }

fn of_entries(entries: [Entry]) -> Polynomial {
  var sum = Polynomial {}
  for entry in entries {
    sum.add(List.filled(entry.x, Atom(0)) + List.filled(entry.y, Atom(1)), whole(entry.coefficient))
  }

  sum
}

fn Polynomial.at(self, values: [Fraction]) -> Fraction {
  var sum = zero
  for monomial, coefficient in @coefficients {
    var product = coefficient
    for each in monomial { product = product.times(values[each]) }
    sum = sum.plus(product)
  }

  sum
}

test "sums and products have the right values" (a: List<Entry>, b: List<Entry>, x: Tiny, y: Tiny) {
  (p, q, values) = (of_entries(a), of_entries(b), [whole(x), whole(y)])
  expect p.plus(q).at(values) == p.at(values).plus(q.at(values))
  expect p.times(q)?.at(values) == p.at(values).times(q.at(values))
}

test "bounds cover every value" (entries: List<Entry>, x: Tiny, y: Tiny) {
  p = of_entries(entries)
  ranges = Map.of_pairs([
    (Atom(0), interval.between(whole(x), whole(x + 2))),
    (Atom(1), interval.between(whole(y), whole(y + 1))),
  ])
  range = p.bounds(ranges)
  for i in 0..=8 {
    for j in 0..=4 {
      value = p.at([whole(4 * x + i).over(whole(4)), whole(4 * y + j).over(whole(4))])
      expect not range.intersection(interval.exactly(value)).is_empty()
    }
  }
}

test "rewriting keeps the value" (a: List<Entry>, b: List<Entry>, x: Tiny, y: Tiny) {
  (p, known) = (of_entries(a), of_entries(b))
  values = [whole(x), whole(y), known.at([whole(x), whole(y)])]
  for unwanted in known.atoms() {
    expect p.rewritten(known, atom(2), unwanted).at(values) == p.at(values)
  }
}

test "a bound that touches zero is exact" {
  // This is (1 - x) * (1 - y), multiplied out.
  minus_one = constant(whole(-1))
  p = atom(0).plus(minus_one).times(atom(1).plus(minus_one))
  unit = interval.between(zero, one)
  expect p?.bounds(Map.of_pairs([(Atom(0), unit), (Atom(1), unit)])) == unit
}

test "a known difference is found inside its square" {
  gap = atom(0).plus(of_entries([Entry { coefficient: -1, x: 0, y: 1 }]))
  expect gap.times(gap)?.rewritten(gap, atom(2), 0) == atom(2).times(atom(2))
}

test "an atom with no limit is taken out as a factor" {
  // This is s - s * x.
  p = of_entries([Entry { coefficient: 1, x: 1, y: 0 }, Entry { coefficient: -1, x: 1, y: 1 }])
  steep = Interval { low: one, high: none }
  ranges = Map.of_pairs([(Atom(0), steep), (Atom(1), interval.between(zero, one))])
  expect p.bounds(ranges).has_both_signs() and p.bounds_by_factors(ranges).low == zero
}
