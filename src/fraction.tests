fn ratio_of(top: Int, bottom: Int) -> Fraction { whole(top).over(whole(bottom)) }

test "decimals are exact" {
  tenth = parse_decimal("0.1") else panic("it's a decimal")
  expect tenth.plus(tenth).plus(tenth) == parse_decimal("0.30")
  expect parse_decimal(each("", ".5", "5.", "1.2.3", "-1", "1e3")) is none
}

test "a fraction prints exactly" {
  expect "{zero} {whole(100)} {ratio_of(-1, 8)} {ratio_of(4, -6)}" == "0 100 -0.125 -2/3"
  expect "{ratio_of(1, 10).power(25)}" == "0.0000000000000000000000001"
}

test "rounding goes the right way for negative numbers" {
  expect ratio_of(-7, 2).floor() == whole(-4) and ratio_of(-7, 2).ceiling() == whole(-3)
  expect whole(3).floor() == whole(3) and whole(3).ceiling() == whole(3)
}

test "equal values are ==, however large the steps that made them" (a: Int, b: Int, c: Int) {
  if b == 0 or c == 0 { return }
  x = ratio_of(a, b)
  y = ratio_of(b, c)
  expect x.plus(y).minus(y) == x
  expect x.times(y) == ratio_of(a, c)
  expect x.power(3) == x.times(x).times(x)
  expect not x.is_below(x.floor()) and x.is_below(x.floor().plus(one))
}

test "a decimal is the nearest, with halves away from zero and no trailing zeros" {
  expect "{ratio_of(177, 110).to_places(2)} {ratio_of(-1, 8).to_places(2)}" == "1.61 -0.13"
  expect "{ratio_of(5, 2).to_places(0)} {ratio_of(-5, 2).to_places(0)}" == "3 -3"
  expect "{whole(500).to_places(2)} {ratio_of(7, 10).to_places(20)}" == "500 0.7"
  expect "{ratio_of(-1, 300).to_places(2)} {ratio_of(999, 1000).to_places(2)}" == "0 1"
  expect "{ratio_of(2, 3).to_places(20)}" == "0.66666666666666666667"
}

test "rounding adds half a unit to a number's size, and drops the rest" (a: Int, b: u8, n: u8) {
  (x, places) = (ratio_of(a, Int(b) + 1), Size(n % 21))
  (sign, scale) = (whole(x.sign()), whole(10).power(places))
  units = x.times(sign).times(scale).plus(ratio_of(1, 2)).floor()
  expect x.to_places(places) == units.over(scale).times(sign)
}
