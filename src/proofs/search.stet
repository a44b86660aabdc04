// What a search knows partway through.
part of search

spec fn Frontier.is_true(self, goal: TermId, terms: Terms) -> Bool {
  (every piece in @open { piece.is_true(goal, terms) })
    and every piece in @settled { piece.is_true(goal, terms) and is_settled(piece.range) }
}

// The page hasn't been lost.
spec fn Frontier.has(self, w: World, question: Question) -> Bool {
  question.skips(w, @lone) or is_in_a_piece(@settled, w) or is_in_a_piece(@open, w)
}

spec fn is_in_a_piece(pieces: [Piece], w: World) -> Bool {
  any piece in pieces { piece.region.has(w) }
}

proof fn is_finished(frontier: Frontier, question: Question, terms: Terms) {
  require frontier.is_true(question.goal, terms), frontier.open.is_empty()
  require every w: World {
    if question.asks_of(w, terms) { frontier.has(w, question) }
  }

  claim question.is_true(terms)

  prove question.is_true_except(frontier.lone, terms)
}

pub proof fn answer_on(question: Question, terms: Terms, w: World) {
  require question.is_true(terms), not question.skips_lone_values, question.asks_of(w, terms)
  claim number.zero().is_at_most(w.number(question.goal))
}
