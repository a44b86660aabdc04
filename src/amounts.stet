// Numbers as a counterexample shows them: a fraction, or else a range that holds the true value.
import big
import ./formula { Value }
import ./fraction { Fraction }
import ./number { Number }
import ./ratio { Ratio }
import ./rounding
import ./work

const least_digits = 4

// About how many operations it takes to choose the digits for a pair.
const operations_to_round = 100

// Its ends are equal if it's exact.
pub data Amount { low: Fraction, high: Fraction }

pub spec fn Amount.has(self, x: Number) -> Bool { x.is_between(@low.number(), @high.number()) }

// It has every number that the value may be, and is exact if the value is.
pub spec fn Amount.shows(self, value: Value) -> Bool {
  match value {
    :exact(only) => @low == only and @high == only
    :within(range) => every x: Number { not range.has(x) or @has(x) }
    :undefined | :unknown => false
  }
}

pub Amount is Shown {
  fn text(self) -> Text {
    if @low == @high { "{@low}" } else { "{@low}..{@high}" }
  }
}

pub fn exactly(value: Fraction) -> Amount { Amount { low: value, high: value } }

// Returns none if it has no bounds.
pub fn Amount.of(value: Value) -> Amount? {
  claim if result is some(amount) { amount.shows(value) }

  range = try value.range()
  Amount { low: try range.low, high: try range.high }
}

pub fn Amount.is_below(self, other: Amount) -> Bool {
  claim result == @high.number().is_below(other.low.number())

  @high.is_below(other.low)
}

fn Amount.rounded(self, digits: Size) -> Amount {
  claim every x: Number { not @has(x) or result.has(x) }
  claim if @low == @high { result == self }

  if @low == @high { return self }
  Amount { low: rounding.down(@low, digits), high: rounding.up(@high, digits) }
}

// The decimal that every number inside it rounds to, if there's just one.
pub fn Amount.to_places(self, places: Size) -> Fraction? {
  claim if result is some(decimal) {
    every x: Ratio {
      if x.is_number() and @low.value().is_at_most(x) and x.is_at_most(@high.value()) {
        decimal.value().equals(x.rounded(big.power(10, places)))
      }
    }
  } by {
    ratio.rounding_keeps_order(@low.value(), x, big.power(10, places))
    ratio.rounding_keeps_order(x, @high.value(), big.power(10, places))
  }

  // An exact value always has one.
  claim if @low == @high {
    result is some(decimal) and decimal.value().equals(@low.value().rounded(big.power(10, places)))
  }

  low = @low.to_places(places)
  if @low == @high or @high.to_places(places) == low { low } else { none }
}

// Whether each number inside it has the same nearest decimals.
fn Amount.is_settled(self, digits: Size) -> Bool {
  middle = @low.plus(@high).over(fraction.whole(2))
  @low == @high
    or @rounded(digits)
      == Amount { low: rounding.down(middle, digits), high: rounding.up(middle, digits) }
}

// What something is worth on two pages. If it isn't the nearest, closer bounds may give other ends.
pub data Pair { from: Amount, to: Amount, is_nearest: Bool = true }

pub fn Pair.is_apart(self) -> Bool { @from.is_below(@to) or @to.is_below(@from) }

fn Pair.rounded(self, digits: Size) -> Pair {
  Pair { from: @from.rounded(digits), to: @to.rounded(digits) }
}

// Rounds two values outward, to the fewest digits that keep them apart. Returns none if no digits
// do, or if they'd take too long to print.
pub fn pair(from: Value, to: Value) -> Pair? {
  // A printed range is never tighter than the one that was found.
  claim if result is some(shown) { shown.from.shows(from) and shown.to.shows(to) }

  var shown = Pair { from: try Amount.of(from), to: try Amount.of(to) }
  if from is :within(_) or to is :within(_) {
    digits = try digits_for(shown)
    is_nearest = shown.from.is_settled(digits) and shown.to.is_settled(digits)
    shown = Pair { ..shown.rounded(digits), is_nearest }
  }

  if pay_to_print(shown.from) and pay_to_print(shown.to) { shown } else { none }
}

fn digits_for(found: Pair) -> Size? {
  var longest = fraction.one.length()
  for end in [found.from.low, found.from.high, found.to.low, found.to.high] {
    longest = longest.max(end.length())
  }

  if not (found.is_apart() and longest.divided(longest).is_affordable(operations_to_round)) {
    return none
  }

  // More digits never bring two ranges closer.
  var too_few: Size = least_digits - 1, enough: Size = least_digits
  while not found.rounded(enough).is_apart() {
    if work.is_spent() { return none }
    (too_few, enough) = (enough, 2 * enough)
  }

  while too_few + 1 < enough {
    if work.is_spent() { return none }
    middle = (too_few + enough) / 2
    if found.rounded(middle).is_apart() { enough = middle } else { too_few = middle }
  }

  enough
}

fn pay_to_print(amount: Amount) -> Bool {
  amount.low.length().pay_to_print()
    and (amount.low == amount.high or amount.high.length().pay_to_print())
}
