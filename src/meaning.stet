// What a formula means, in textbook arithmetic. The claims about scores are in these terms, and
// none of this is built into the program.
part of formula

// A page whose values may be any rational numbers, however long.
pub spec data ExactPage { values: List<Number> }

pub spec fn exact(page: [Fraction]) -> ExactPage {
  ExactPage { values: page.map(value => value.number()) }
}

// It has no logarithm, root or exponential. Those are seldom rational, so they have no worth here,
// and a claim about a score only covers formulas that have none.
pub spec fn Formula.is_rational(self) -> Bool {
  every node in @nodes { node.expression is not :call(_, _) }
}

// It's none if working the score out divides by zero.
pub spec fn Formula.exact_score(self, page: ExactPage) -> Number? { @worth(@score, page) }

// The page has a value for each signal, which is in its declared range.
pub spec fn Formula.admits(self, page: ExactPage) -> Bool {
  page.values.size == @signals.size
    and every i, signal in @signals { signal.admits(page.values[i]) }
}

pub spec fn Signal.admits(self, x: Number) -> Bool {
  x.is_between(@low.number(), @high.number()) and (not @is_whole or x.is_whole())
}

pub spec fn Formula.always_has_a_score(self) -> Bool {
  opaque
  every page: ExactPage {
    if @admits(page) { @exact_score(page) is not none }
  }
}

// Raising this signal never moves a page's score against this direction.
pub spec fn Formula.keeps_direction(self, signal: Size, direction: Direction) -> Bool {
  opaque
  every page: ExactPage {
    every value: Number {
      raised = page.with_value(signal, value)
      if signal < page.values.size
          and page.values[signal].is_at_most(value)
          and @admits(page)
          and @admits(raised) {
        @exact_score(page) is some(from)
          and @exact_score(raised) is some(to)
          and direction.permits(from, to)
      }
    }
  }
}

pub spec fn ExactPage.with_value(self, signal: Size, value: Number) -> ExactPage {
  if signal < @values.size {
    ExactPage { values: @values.with_item_at(signal, value) }
  } else {
    self
  }
}

pub spec fn Direction.permits(self, from: Number, to: Number) -> Bool {
  match self {
    :increasing => from.is_at_most(to)
    :decreasing => to.is_at_most(from)
  }
}

pub spec fn Formula.worth(self, id: Int, page: ExactPage) -> Number? {
  decreases (id, 2)

  if 0 <= id < @nodes.size { @worth_of(@nodes[id].expression, id, page) } else { none }
}

// `id` is the expression's own, which its operands have to come before.
pub spec fn Formula.worth_of(self, expression: Expression, id: Int, page: ExactPage) -> Number? {
  decreases (id, 1)

  match expression {
    :number(value) => value.number()
    :signal(index) => page.values.get(index)
    :negate(a) => (try @operand(a, id, page)).negated()
    :binary(operator, a, b) => operator.worth(try @operand(a, id, page), try @operand(b, id, page))
    :power(base, exponent) => (try @operand(base, id, page)).power(exponent)
    :call(_, _) => none
    :lookup(curve, argument) => (try @curves.get(curve)).worth(try @operand(argument, id, page))
    :branch(threshold, yes, no) => {
      left = try @operand(threshold.left, id, page)
      right = try @operand(threshold.right, id, page)
      @operand(if threshold.relation.is_true(left, right) { yes } else { no }, id, page)
    }
  }
}

pub spec fn Formula.operand(self, operand: Int, id: Int, page: ExactPage) -> Number? {
  decreases (id, 0)

  if 0 <= operand < id { @worth(operand, page) } else { none }
}

// It only refers to what there is, so a division by zero is the only way to have no score.
pub spec fn Formula.is_formed(self) -> Bool {
  @score < @nodes.size and every id, node in @nodes { @has_parts_of(node.expression, id) }
}

pub spec fn Formula.has_parts_of(self, expression: Expression, id: Int) -> Bool {
  match expression {
    :number(_) => true
    :signal(index) => index < @signals.size
    :negate(a) | :power(a, _) | :call(_, a) => a < id
    :binary(_, a, b) => a < id and b < id
    :lookup(curve, argument) => curve < @curves.size and argument < id
    :branch(threshold, yes, no) =>
      threshold.left < id and threshold.right < id and yes < id and no < id
  }
}

pub spec fn Operator.worth(self, a: Number, b: Number) -> Number? {
  match self {
    :add => a.plus(b)
    :subtract => a.minus(b)
    :multiply => a.times(b)
    :divide => if b == number.zero() { none } else { a.over(b) }
    :min => a.min(b)
    :max => a.max(b)
  }
}

pub spec fn Relation.is_true(self, a: Number, b: Number) -> Bool {
  match self {
    :less => a.is_below(b)
    :at_most => a.is_at_most(b)
    :equal => a == b
    :not_equal => a != b
    :at_least => b.is_at_most(a)
    :greater => b.is_below(a)
  }
}

// It's on the piece that ends at the first point whose input is x or more.
pub spec fn Curve.worth(self, x: Number) -> Number { @worth_from(0, x) }

spec fn Curve.worth_from(self, next: Int, x: Number) -> Number {
  decreases @points.size - next

  if 0 <= next < @points.size and @points[next].x.number().is_below(x) {
    @worth_from(next + 1, x)
  } else {
    @piece(next, x)
  }
}

// The straight line that ends at the point `next`, or a flat one beyond the first or the last.
pub spec fn Curve.piece(self, next: Int, x: Number) -> Number {
  if next <= 0 { return @points[0].y.number() }
  if next >= @points.size { return @points[@points.size - 1].y.number() }
  from = @points[next - 1]
  from.y.number().plus(slope_of_line(from, @points[next]).times(x.minus(from.x.number())))
}

pub spec fn slope_of_line(from: Point, to: Point) -> Number {
  to.y.number().minus(from.y.number()).over(to.x.number().minus(from.x.number()))
}

pub spec fn number_of(value: Fraction?) -> Number? { (try value).number() }

// A value that's unknown says nothing.
pub spec fn Value.agrees_with(self, worth: Number?) -> Bool {
  match self {
    :exact(value) => worth == value.number()
    :undefined => worth is none
    :within(_) => false
    :unknown => true
  }
}
