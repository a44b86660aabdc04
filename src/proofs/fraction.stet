// Carries the claims about a fraction's parts over to its Number.
part of fraction

proof fn is_worth(fraction: Fraction, x: Number, r: Ratio) {
  require x.is_spelled(r)
  claim if fraction.value().equals(r) { fraction.number() == x }

  number.compare(fraction.number(), fraction.value(), x, r)
}

proof fn is_sum(sum: Fraction, a: Fraction, b: Fraction) {
  claim if sum.value().equals(a.value().plus(b.value())) {
    sum.number() == a.number().plus(b.number())
  }

  number.spell_sum(a.number(), a.value(), b.number(), b.value())
  is_worth(sum, a.number().plus(b.number()), a.value().plus(b.value()))
}

proof fn is_product(product: Fraction, a: Fraction, b: Fraction) {
  claim if product.value().equals(a.value().times(b.value())) {
    product.number() == a.number().times(b.number())
  }

  number.spell_product(a.number(), a.value(), b.number(), b.value())
  is_worth(product, a.number().times(b.number()), a.value().times(b.value()))
}

spec fn power_of(r: Ratio, exponent: Int) -> Ratio {
  Ratio { top: big.power(r.top, exponent), bottom: big.power(r.bottom, exponent) }
}

proof fn spell_power(x: Number, r: Ratio, exponent: Int) {
  require x.is_spelled(r)
  claim x.power(exponent).is_spelled(power_of(r, exponent))

  if exponent > 0 {
    spell_power(x, r, exponent - 1)
    number.spell_product(x, r, x.power(exponent - 1), power_of(r, exponent - 1))
  }
}

proof fn constants(fraction: Fraction) {
  about fraction.number()
  claim fraction != zero or fraction.number() == number.zero()
  claim fraction != one or fraction.number() == number.one()

  number.spell_whole(0)
  number.spell_whole(1)
  is_worth(zero, number.zero(), zero.value())
  is_worth(one, number.one(), one.value())
}
