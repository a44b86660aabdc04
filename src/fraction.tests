fn ratio_of(top: Int, bottom: Int) -> Fraction { whole(top).over(whole(bottom)) }

test "decimals are exact" {
  tenth = parse_decimal("0.1") else panic("it's a decimal")
  expect tenth.plus(tenth).plus(tenth) == parse_decimal("0.30")
  expect parse_decimal(each("", ".5", "5.", "1.2.3", "-1", "1e3")) is none
}

test "a fraction prints exactly" {
  expect "{zero} {whole(100)} {ratio_of(-1, 8)} {ratio_of(4, -6)}" == "0 100 -0.125 -2/3"
  expect "{ratio_of(1, 10).power(25)}" == "0.0000000000000000000000001"
}

test "rounding goes the right way for negative numbers" {
  expect ratio_of(-7, 2).floor() == whole(-4) and ratio_of(-7, 2).ceiling() == whole(-3)
  expect whole(3).floor() == whole(3) and whole(3).ceiling() == whole(3)
}

test "equal values are ==, however large the steps that made them" (a: Int, b: Int, c: Int) {
  if b == 0 or c == 0 { return }
  x = ratio_of(a, b)
  y = ratio_of(b, c)
  expect x.plus(y).minus(y) == x
  expect x.times(y) == ratio_of(a, c)
  expect x.power(3) == x.times(x).times(x)
  expect not x.is_below(x.floor()) and x.is_below(x.floor().plus(one))
}
