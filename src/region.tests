import ./formula { Signal }
import ./fraction { whole }

fn middle_of(low: Int, high: Int, scale: Int = 1, is_whole: Bool = false) -> Text {
  "{Range { low: whole(low).over(whole(scale)), high: whole(high).over(whole(scale)) }.middle(is_whole)}"
}

test "the middle is a round number" {
  expect middle_of(0, 1) == "0.5" and middle_of(0, 365) == "200" and middle_of(-3, 4) == "1"
  expect middle_of(1, 2, scale: 3) == "0.5" and middle_of(7, 7) == "7"
}

test "a whole range's middle leaves something above it" (low: i16, width: u16) {
  middle = Range { low: whole(low), high: whole(Int(low) + width + 1) }.middle(is_whole: true)
  expect middle.is_whole()
    and not middle.is_below(whole(low))
    and middle.is_below(whole(Int(low) + width + 1))
}

test "a threshold on one variable narrows its range" {
  narrowed: List<Text> = [false, true].map(is_whole => {
    var terms = Terms([Signal { name: "x", low: zero, high: whole(9), is_whole, direction: none }])
    test = terms.shifted(terms.variable(0), whole(-5))
    choices: List<List<Side>> = [[:below], [:below, :at], [:at], [:above]]
    choices
      .map(sides => {
        range = Region.declared(terms).assuming(terms, test, signs_of(sides)).ranges[0]
        "{range.low}-{range.high}"
      })
      .join(" ")
  })

  expect narrowed == ["0-5 0-5 5-5 5-9", "0-4 0-5 5-5 6-9"]
}

test "a tie is narrowed by its range, or by a test that uses it" {
  var terms =
    Terms([Signal { name: "x", low: zero, high: whole(9), is_whole: false, direction: none }])
  (x, tie) = (terms.variable(0), terms.new_tie())
  tests = [x, terms.product(x, x), tie, terms.sum(x, tie)]
  all = Region.declared(terms)
  expect tests.map(test => all.assuming(terms, test, signs_of([:above])).narrows_a_tie(terms, all))
    == [false, false, true, true]
  expect all.with_range(1, Range { low: zero, high: one }).narrows_a_tie(terms, all)
}
