// Works out how a score jumps when a rising signal carries it over a threshold.
//
// Fix the other signals, and take any value of this one. The score's limit from the left, the score
// there, and its limit from the right have to be in order. Each limit is the formula with its tests
// held on the sides that they have just beside that value, which only matters for the tests that
// are zero there.
//
// Several may be zero at once. So go from the score to its limit by holding one more test at a
// time, inner tests first, and check each of those moves. While one test is moved, the later ones
// are worked out as usual, and an earlier one that's zero may be held on any side that it could
// have, as a tie chooses.
import ./changes { Rewrite, changes_of, rewrite }
import ./divisions
import ./region { Region, signs_of }
import ./search { Question }
import ./slopes { slopes_of }
import ./terms { Arms, Side, TermId, Terms, zero }
import ./work { Work }

// Ruling out a move saves a false alarm but isn't needed, so it gets only a little effort.
const effort_for_moves = 30

// A test arrives at zero from one side, or leaves it for one.
pub table Move | is_arriving: Bool | side: Side | is_rising: Bool {
  from_below   | true              | :below     | true
  to_above     | false             | :above     | true
  from_above   | true              | :above     | false
  to_below     | false             | :below     | false
}

// A branch's test, and the moves that it may make as the signal rises, apart from its own jumps.
pub data Crossing { test: TermId, moves: List<Move>, may_turn: Bool }

// The tests that the signal can carry to zero or away from it, with inner ones first.
pub fn crossings(edit terms: Terms, score: TermId, signal: Size) -> List<Crossing> {
  tests = Set.of(terms.parts_of([score])
      .filter_map(id => if terms.all[id] is :branch(test, _) { test } else { none }))
    .keys()
    .sorted()
  slopes = slopes_of(edit terms, tests, signal)
  tests.filter(test => slopes[test] != zero).map(test => {
    sides = possible_signs(edit terms, test, signal)
    slope_signs = possible_signs(edit terms, slopes[test], signal)
    moves = Move.all.filter(
      move => sides.has(move.side) and slope_signs.has(if move.is_rising { :above } else { :below })
    )
    Crossing { test, moves, may_turn: slope_signs.size == 2 }
  })
}

// The sides of zero that a term may stay on while the signal moves a little.
fn possible_signs(edit terms: Terms, id: TermId, signal: Size) -> List<Side> {
  negated = terms.negated(id)
  [Side.below, Side.above].filter(side => {
    goal = if side == :below { id } else { negated }
    question = Question {
      goal,
      region: Region.declared(terms),
      moving: signal,
      skips_lone_values: true,
    }

    not search.holds(terms, question, effort_for_moves)
  })
}

// It has its own copy of the terms, since it adds ties to them.
pub data Jump {
  terms: Terms,
  region: Region,  // Where the move can happen.
  size: TermId,    // How much it raises the score.
  risk: TermId,    // This is negative where the limit has no value, and `size` then means nothing.
}

// Returns the jump when the last of these crossings makes this move, or none if there can't be one.
pub fn jump(given: Terms, score: TermId, signal: Size, crossings: [Crossing], move: Move) -> Jump? {
  crossing = crossings[crossings.size - 1]
  if not crossing.moves.has(move) { return none }
  Work.spend(3 * score)
  changes_arm = given.all[..=score].any(
    term => term is :branch(test, arms) and test == crossing.test and arms.on(move.side) != arms.at
  )
  if not changes_arm { return none }

  Work.spend(40 * given.all.size + 20 * crossings.size)
  var terms = copy given
  ties = add_ties(edit terms, crossings[..crossings.size - 1], crossing.test, move)
  loosened = rewrite(edit terms, [score], :loosen(ties))
  (root, test) = (loosened[score], loosened[crossing.test])

  beside: Rewrite = :force(test, move.side)
  at: Rewrite = :force(test, :at)
  (before, after) = if move.is_arriving { (beside, at) } else { (at, beside) }
  var size = changes_of(edit terms, [root], before, after)[root]
  if crossing.may_turn {
    slope = slope_on_threshold(edit terms, test, signal)
    size = terms.branch(
      slope,
      if move.is_rising {
        Arms { below: zero, at: size, above: size }
      } else {
        Arms { below: size, at: size, above: zero }
      },
    )
  }

  risk = divisions.risk_of_limit(edit terms, root, test, move.side)

  // Nothing arrives at the bottom of the signal's range, or leaves from the top.
  declared = terms.variables[signal]
  (end, inward) = if move.is_arriving {
    (declared.low, Side.above)
  } else {
    (declared.high, Side.below)
  }

  from_end = terms.shifted(terms.variable(signal), end.negated())
  region = Region.declared(terms)
    .assuming(terms, test, signs_of([:at]))
    .assuming(terms, from_end, signs_of([inward]))
  Jump { terms, region, size, risk }
}

// A test's slope, which shows the way that it's crossed. That's needed on every page, even one
// where a root's argument is zero and it has no slope. So it's zero there, which rules out neither
// way.
fn slope_on_threshold(edit terms: Terms, test: TermId, signal: Size) -> TermId {
  slopes = slopes_of(edit terms, [test], signal, :both)
  var slope = slopes[test]
  for id, _ in slopes {
    if terms.all[id] is :call(:power(_), argument) and slopes[argument] != zero {
      input = divisions.made_total(edit terms, argument)
      slope = terms.branch(input, Arms { below: slope, at: zero, above: slope })
    }
  }

  slope
}

fn add_ties(
  edit terms: Terms,
  earlier: [Crossing],
  test: TermId,
  move: Move,
) -> Map<TermId, TermId> {
  var ties = Map<TermId, TermId>()
  for other in earlier {
    // Tests that differ only by a constant are never zero together.
    if terms.split_offset(other.test).0 == terms.split_offset(test).0 { continue }
    sides = other.moves.filter(each => each.is_arriving == move.is_arriving).map(each => each.side)
    ties[other.test] =
      terms.new_tie(may_be_below: sides.has(:below), may_be_above: sides.has(:above))
  }

  ties
}
