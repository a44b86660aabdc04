// Puts bounds, terms and regions into words.
import ./fraction { Fraction }
import ./interval { Interval }
import ./number { Number }
import ./region { Range, Region, as_cut }
import ./rounding
import ./terms { Arms, TermId, Terms }
import ./work { Work }

// A bound that's longer than this is rounded outward, to four digits.
const longest_exact_bound = 9

// A term with more parts than this isn't written out.
const most_parts_shown = 200

// Spends what `describe_range` will take, and makes the range coarse if that's too much.
pub fn printable(take range: Interval) -> Interval {
  claim every x: Number {
    if range.has(x) { result.has(x) }
  }

  if not range.length().repeated(2).pay_to_print() { return range.coarse() }
  if range.only_value() is not none { return range }
  if not rounding.length_for(range).is_affordable() { return range.coarse() }
  Work.spend(rounding.length_for(range).steps())
  range
}

// Returns words such as "between 0 and 2.5".
pub fn describe_range(range: Interval) -> Text {
  if range.only_value() is some(value) { return "{value}" }
  shown = rounding.outward(range, digits: 4, is_short: end => "{end}".size <= longest_exact_bound)
  match (shown.low, shown.high) {
    (some(low), some(high)) => "between {low} and {high}"
    (some(low), none) => "at least {low}"
    (none, some(high)) => "at most {high}"
    (none, none) => "unbounded"
  }
}

// Lists what `region` says about the signals that `outer` doesn't, for a file that declares these
// names.
pub fn conditions(terms: Terms, region: Region, outer: Region, own_names: Set<Text>) -> List<Text> {
  var excluded = Set<(Size, Fraction)>(), slanted = List<Text>()
  for test, signs in region.assumptions {
    if outer.assumptions.get(test) == signs { continue }
    Work.spend(terms.split_offset(test).1.length().steps_to_print())
    if as_cut(terms, test) is some(cut) {
      if signs.skips_zero { _ = excluded.add((cut.variable, cut.position)) }
    } else if not terms.has_a_tie_in([test]) {
      (rest, offset) = terms.split_offset(test)
      slanted.push(
        "{describe_term(terms, rest, own_names)} {relation_to_zero(signs)} {offset.negated()}"
      )
    }
  }

  var found = List<Text>()
  for index in 0..terms.signal_count {
    (name, Range { low, high }) = (terms.variables[index].name, region.ranges[index])
    (is_low_open, is_high_open) = (excluded.has((index, low)), excluded.has((index, high)))
    has_low = is_low_open or low != outer.ranges[index].low
    has_high = is_high_open or high != outer.ranges[index].high
    upper = "{name} {if is_high_open { "<" } else { "<=" }} {high}"
    match (has_low, has_high) {
      (false, false) => {}
      _ if low == high => found.push("{name} = {low}")
      (true, true) => found.push("{low} {if is_low_open { "<" } else { "<=" }} {upper}")
      (true, false) => found.push("{name} {if is_low_open { ">" } else { ">=" }} {low}")
      (false, true) => found.push(upper)
    }
  }

  found + slanted
}

fn relation_to_zero(signs: Interval) -> Str {
  from constants

  match (signs.may_be_negative(), signs.may_be_positive()) {
    (false, false) => "="
    (true, false) => if signs.skips_zero { "<" } else { "<=" }
    (false, true) => if signs.skips_zero { ">" } else { ">=" }
    (true, true) => "!="
  }
}

// Writes a term as it could be written in the formula. A shared part is written each time, so the
// text could be far longer than the formula, and one that's too long gets a number instead. So does
// one that the file has no way to write.
fn describe_term(terms: Terms, id: TermId, own_names: Set<Text>) -> Text {
  var writer = Writer { terms, own_names }
  writer.term(id) else "(long expression #{id})"
}

// Each method returns none once there's no room for another part, or a part can't be written.
type Writer { terms: read Terms, own_names: read Set<Text>, room: Int = most_parts_shown }

fn Writer.term(edit self, id: TermId) -> Text? {
  if @room == 0 { return none }
  @room -= 1
  Work.spend(200)
  match copy @terms.all[id] {
    :constant(value) => if value.length().pay_to_print() { "{value}" } else { none }
    :variable(index) => @terms.variables[index].name
    :sum(a, b) => {
      (left, right) = (try @term(a), try @term(b))
      if right.strip_prefix("-") is some(rest) { "{left} - {rest}" } else { "{left} + {right}" }
    }
    :product(a, b) => {
      (left, right) = (try @factor(a), try @factor(b))
      if left != "-1" { return "{left} * {right}" }
      if right.strip_prefix("-") is some(rest) { rest } else { "-{right}" }
    }
    :quotient(a, b) => "{try @factor(a)} / {try @atom(b)}"
    :power(base, exponent) => "{try @atom(base)}^{exponent}"
    :call(:ln, argument) => @call("ln", argument)
    :call(:log10, argument) => @call("log10", argument)
    :call(:exp, argument) => @call("exp", argument)
    :call(:power(exponent), base) if @terms.all[base] is :constant(_) =>
      "({try @term(base)})^{exponent}"
    :call(:power(exponent), base) => "{try @atom(base)}^{exponent}"
    :bend(:least, _, a, b) => "min({try @term(a)}, {try @term(b)})"
    :bend(:greatest, _, a, b) => "max({try @term(a)}, {try @term(b)})"
    :bend(:either, test, below, above) => @branch(test, Arms { below, at: above, above })
    :branch(test, arms) => @branch(test, arms)
    :curve(name, argument, _, _, _) => "{name}({try @term(argument)})"
    :between(exact, _, _) | :layer(exact) => "({try @term(exact)})"
  }
}

// A slope may call a function whose name the file has taken, as that of log10 calls ln.
fn Writer.call(edit self, name: Str, argument: TermId) -> Text? {
  if @own_names.has(name) { none } else { "{name}({try @term(argument)})" }
}

fn Writer.branch(edit self, test: TermId, arms: Arms) -> Text? {
  (rest, offset) = @terms.split_offset(test)
  right = offset.negated()
  if not right.length().pay_to_print() { return none }
  var text = "("
  if arms.below != arms.above {
    symbol = if arms.below == arms.at { "<=" } else { "<" }
    text.add("if {try @term(rest)} {symbol} {right} then {try @term(arms.below)} else ")
  }

  if arms.at != arms.below and arms.at != arms.above {
    text.add("if {try @term(rest)} == {right} then {try @term(arms.at)} else ")
  }

  "{text}{try @term(arms.above)})"
}

fn Writer.factor(edit self, id: TermId) -> Text? {
  text = try @term(id)
  if @terms.all[id] is :sum(_, _) { "({text})" } else { text }
}

fn Writer.atom(edit self, id: TermId) -> Text? {
  text = try @term(id)
  if @terms.all[id] is :sum(_, _) | :product(_, _) | :quotient(_, _) | :power(_, _)
      or @terms.all[id] is :call(:power(_), _) {
    "({text})"
  } else {
    text
  }
}
