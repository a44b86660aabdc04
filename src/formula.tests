import ./fraction { whole }

fn point(x: Int, y: Int) -> Point { Point { x: whole(x), y: whole(y) } }

test "a curve joins its points, and is flat beyond them" {
  curve = Curve { name: "c", points: [point(0, 10), point(4, 12), point(5, 0)] }
  expect [-1, 0, 1, 4, 5, 9].map(x => "{curve.at(whole(x))}")
    == ["10", "10", "10.5", "12", "0", "0"]
}

test "dividing by zero only matters in the branch that's taken" {
  span = Span { start: 0, end: 0 }
  expressions: List<Expression> = [
    :signal(0),
    :number(fraction.zero),
    :binary(:divide, 0, 0),
    :branch(Threshold { left: 0, relation: :greater, right: 1, span }, 2, 1),
  ]

  nodes = expressions.map(expression => Node { expression, span })
  formula = Formula { signals: [], curves: [], nodes, score: 3 }
  expect formula.values([whole(0)])[2] is :undefined
  expect formula.score_of([whole(0)]) == :exact(whole(0))
    and formula.score_of([whole(7)]) == :exact(whole(1))
}
