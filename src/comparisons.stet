// Writes a comparison as one test against zero, in a form that's the same however it was spelled.
part of terms

// `test` has the sign of left - right, or the opposite sign if it's reversed.
pub data Comparison { test: TermId, is_reversed: Bool }

// Different spellings of one threshold, such as `x < 5` and `10 <= 2 * x`, get the same test.
pub fn Terms.compare(edit self, left: TermId, right: TermId) -> Comparison {
  claim @extends(old self)
  claim every w: World {
    if @fits(w) and w.of(left) is some(x) and w.of(right) is some(y) {
      w.of(result.test) is some(gap)
        and side_of(gap) == if result.is_reversed { side_from(y, x) } else { side_from(x, y) }
    }
  }

  difference = @difference(left, right)
  (parts, offset) = @flatten(difference)
  (_, lead) = parts.last() else {
    test = @constant(offset)
    prove every w: World {
      if @fits(w) and w.of(left) is some(x) and w.of(right) is some(y) {
        w.of(test) is some(gap) and side_of(gap) == side_from(x, y)
      }
    } by {
      number.cancels(w.number(left), w.number(right))
    }

    return Comparison { test, is_reversed: false }
  }

  divisor = if can_divide(parts, offset, lead) { lead } else { fraction.one }
  test = @weighted_sum(parts, offset, divisor)
  is_reversed = divisor.sign() < 0
  prove every w: World {
    if @fits(w) and w.of(left) is some(x) and w.of(right) is some(y) {
      w.of(test) is some(gap)
        and side_of(gap) == if is_reversed { side_from(y, x) } else { side_from(x, y) }
    }
  } by {
    side_of_scaled_gap(w.number(left), w.number(right), divisor.number())
  }

  Comparison { test, is_reversed }
}

fn can_divide(parts: [(TermId, Fraction)], offset: Fraction, divisor: Fraction) -> Bool {
  var longest = offset.length()
  for (_, weight) in parts { longest = longest.max(weight.length()) }
  longest.divided(divisor.length()).is_affordable(count: parts.size)
}

fn Terms.weighted_sum(
  edit self,
  parts: [(TermId, Fraction)],
  offset: Fraction,
  divisor: Fraction,
) -> TermId {
  require not divisor.is_zero()
  claim @extends(old self)
  claim every w: World {
    if @fits(w) and are_defined(parts, w) {
      w.of(result) == weighted(parts, w).plus(offset.number()).over(divisor.number())
    }
  } by {
    number.distributes(divisor.number().inverse(), weighted(parts, w), offset.number())
  }

  var sum = zero
  for i, (id, weight) in reverse parts {
    invariant every w: World {
      if @fits(w) and are_defined(parts, w) {
        w.of(sum) == weighted(parts[i..], w).over(divisor.number())
      }
    }

    sum = @sum(sum, @scaled(weight.over(divisor), id))
    prove parts[i..][1..] == parts[i + 1..]
    prove every w: World {
      if @fits(w) and are_defined(parts, w) {
        w.of(sum) == weighted(parts[i..], w).over(divisor.number())
      }
    } by {
      number.products_swap(weight.number(), divisor.number().inverse(), w.number(id))
      number.distributes(
        divisor.number().inverse(),
        weight.number().times(w.number(id)),
        weighted(parts[i + 1..], w),
      )
    }
  }

  @shifted(sum, offset.over(divisor))
}

// Writes a term as a weighted sum of terms that aren't sums, latest first, plus a constant.
fn Terms.flatten(self, root: TermId) -> (List<(TermId, Fraction)>, Fraction) {
  claim every w: World {
    if @fits(w) and w.of(root) is some(x) {
      are_defined(result.0, w) and x == weighted(result.0, w).plus(result.1.number())
    }
  }

  var sum = Flattening {}
  prove every w: World { sum.is_defined(w) and sum.worth(w) == number.zero() } by {
    nothing_waits(sum.waiting, w.values.size, w)
  }

  sum.add(root, fraction.one)
  for id in reverse @linear_parts_of(root) {
    invariant every w: World {
      if @fits(w) and w.of(root) is some(x) { sum.is_defined(w) and sum.worth(w) == x }
    }

    sum.expand(self, id)
  }

  if not sum.waiting.is_empty() { panic("a term is expanded after all that use it") }
  prove every w: World {
    weighted_below(sum.waiting, w.values.size, w) == number.zero()
  }

  (sum.parts, sum.offset)
}

// Lists the terms that expanding a sum reaches, with operands first.
fn Terms.linear_parts_of(self, root: TermId) -> List<TermId> {
  if work.is_spent() { return [root] }
  var seen = Set.of([root]), waiting: List<TermId> = [root]
  while waiting.pop() is some(id) {
    if @all[id] is :sum(a, b) {
      add_unseen([a, b], edit seen, edit waiting)
    } else if @all[id] is :product(first, rest) and @all[first] is :constant(_) {
      add_unseen([rest], edit seen, edit waiting)
    }
  }

  Work.spend(200 + 150 * seen.size)
  seen.keys().sorted()
}

// A weighted sum, some of whose terms have yet to be expanded.
type Flattening {
  waiting: Map<TermId, Fraction> = Map(),
  parts: List<(TermId, Fraction)> = [],
  offset: Fraction = fraction.zero,
}

fn Flattening.add(edit self, id: TermId, weight: Fraction) {
  claim every w: World {
    if (old self).is_defined(w) and w.of(id) is some(x) {
      @is_defined(w) and @worth(w) == (old self).worth(w).plus(weight.number().times(x))
    }
  } by {
    extra = weight.number().times(w.number(id))
    number.distributes(w.number(id), weight_of(old @waiting, id), weight.number())
    one_weight_differs(old @waiting, @waiting, w.values.size, id, extra, w)
    number.sums_regroup(
      weighted(@parts, w).plus(@offset.number()),
      weighted_below(old @waiting, w.values.size, w),
      extra,
    )
  }

  @waiting[id] = weight.plus(@waiting.get(id) else fraction.zero)
}

// Takes a term out of those that are waiting, and returns its weight.
fn Flattening.remove(edit self, id: TermId) -> Fraction? {
  claim result is not none or identical(self, old self)
  claim every w: World {
    if (old self).is_defined(w) and result is some(weight) {
      @is_defined(w)
        and w.of(id) is some(x)
        and (old self).worth(w) == @worth(w).plus(weight.number().times(x))
    }
  } by {
    extra = weight_of(old @waiting, id).times(w.number(id))
    one_weight_differs(@waiting, old @waiting, w.values.size, id, extra, w)
    number.sums_regroup(
      weighted(@parts, w).plus(@offset.number()),
      weighted_below(@waiting, w.values.size, w),
      extra,
    )
  }

  @waiting.swap_remove(id)
}

fn Flattening.expand(edit self, terms: Terms, id: TermId) {
  claim every w: World {
    if terms.fits(w) and (old self).is_defined(w) {
      @is_defined(w) and @worth(w) == (old self).worth(w)
    }
  }

  weight = @remove(id) else return
  spec before = self
  (factor, rest) = terms.split_factor(id)
  may_expand =
    not work.is_spent() and weight.length().max(@offset.length()).repeated(2).is_affordable()
  if may_expand and terms.value_of(id) is some(value) {
    extra = weight.times(value)
    @offset = @offset.plus(extra)
    prove every w: World { @worth(w) == before.worth(w).plus(extra.number()) } by {
      number.sums_regroup(weighted(@parts, w), before.offset.number(), extra.number())
      number.sums_swap(
        weighted(@parts, w).plus(before.offset.number()),
        extra.number(),
        weighted_below(@waiting, w.values.size, w),
      )
    }
  } else if may_expand and terms.all[id] is :sum(a, b) {
    @add(a, weight)
    @add(b, weight)
    prove every w: World {
      if terms.fits(w) and (old self).is_defined(w) {
        @is_defined(w) and @worth(w) == (old self).worth(w)
      }
    } by {
      number.distributes(weight.number(), w.number(a), w.number(b))
      number.sums_regroup(
        before.worth(w),
        weight.number().times(w.number(a)),
        weight.number().times(w.number(b)),
      )
    }
  } else if may_expand and rest != id {
    @add(rest, weight.times(factor))
    prove every w: World {
      if terms.fits(w) and (old self).is_defined(w) {
        @is_defined(w) and @worth(w) == (old self).worth(w)
      }
    } by {
      number.products_regroup(weight.number(), factor.number(), w.number(rest))
    }
  } else if not weight.is_zero() {
    spec part = (id, weight)
    @parts.push((id, weight))
    prove every w: World {
      @worth(w) == before.worth(w).plus(part.1.number().times(w.number(id)))
    } by {
      share = part.1.number().times(w.number(id))
      one_more_part(before.parts, part, w)
      number.sums_swap(weighted(before.parts, w), share, @offset.number())
      number.sums_swap(
        weighted(before.parts, w).plus(@offset.number()),
        share,
        weighted_below(@waiting, w.values.size, w),
      )
    }
  }
}
