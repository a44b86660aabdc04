// Reads expressions, from the loosest operator to the tightest. `and`, `or`, `not`, `abs`, `clamp`
// and steps are rewritten in simpler terms, so that the analysis needn't know them. What was
// written is kept as a construct (constructs.stet), for the blame.
part of parser

// The digits of an exact power grow with its exponent.
const max_exponent = 100

// The time that the analysis takes can grow with the square of an expression's depth.
const max_levels = 10_000

type Condition =
  | compare(Threshold)
  | all(List<Condition>)
  | any(List<Condition>)
  | opposite(Condition)

// After a `(`, there's no telling which of these will follow.
type Content = amount(NodeId) | condition(Condition)
data Phrase { content: Content, span: Span }

fn Phrase.amount(self) -> NodeId {
  :amount(node) = @content
    else fail SourceError { message: "expected a number, but this is a condition", span: @span }

  node
}

fn Phrase.condition(self) -> Condition {
  :condition(condition) = @content else fail SourceError {
    message: "expected a condition such as `x > 0`, but this is a number",
    span: @span,
  }

  condition
}

fn Parser.add(edit self, take expression: Expression, span: Span) -> NodeId {
  depth = expression.operands().map(operand => @depths[operand] + 1).max() else 0
  if depth > max_levels {
    fail SourceError { message: "this is more than {max_levels} operations deep", span }
  }

  @depths.push(depth)
  @nodes.push(Node { expression, span })
  @nodes.size - 1
}

// Notes that the nodes from `first` on stand for one thing that was written, and returns the last.
fn Parser.add_construct(edit self, first: NodeId, take syntax: Syntax) -> NodeId {
  whole: NodeId = @nodes.size - 1
  for id in first..=whole { @nodes[id].construct = @constructs.size }
  @constructs.push(Construct { syntax, whole })
  whole
}

fn Parser.amount_since(edit self, start: Size, take expression: Expression) -> Phrase {
  span = @tokens.since(start)
  Phrase { content: :amount(@add(expression, span)), span }
}

fn Parser.condition_since(self, start: Size, take condition: Condition) -> Phrase {
  Phrase { content: :condition(condition), span: @tokens.since(start) }
}

fn Parser.read_amount(edit self) -> NodeId { @read_or().amount() }

fn Parser.read_or(edit self) -> Phrase {
  max_depth 301  // The whole expression, and 300 inside it.

  first = @read_and()
  if @tokens.peek().text != "or" { return first }
  var parts: List<Condition> = [first.condition()]
  while @tokens.eat("or") { parts.push(@read_and().condition()) }
  @condition_since(first.span.start, :any(parts))
}

fn Parser.read_and(edit self) -> Phrase {
  first = @read_not()
  if @tokens.peek().text != "and" { return first }
  var parts: List<Condition> = [first.condition()]
  while @tokens.eat("and") { parts.push(@read_not().condition()) }
  @condition_since(first.span.start, :all(parts))
}

fn Parser.read_not(edit self) -> Phrase {
  start = @tokens.start()
  if not @tokens.eat("not") { return @read_comparison() }
  condition = @read_comparison().condition()
  @condition_since(start, :opposite(condition))
}

// Comparisons chain, so `0 < x < 5` is `0 < x and x < 5`.
fn Parser.read_comparison(edit self) -> Phrase {
  start = @tokens.start()
  var left = @read_sum(), parts = List<Condition>()
  while Relation.all.first_where(each => each.symbol == @tokens.peek().text) is some(relation) {
    _ = @tokens.advance()
    right = @read_sum()
    span = @tokens.since(left.span.start)
    parts.push(:compare(Threshold { left: left.amount(), relation, right: right.amount(), span }))
    left = right
  }

  if parts.is_empty() { left } else { @condition_since(start, :all(parts)) }
}

fn Parser.read_sum(edit self) -> Phrase {
  var sum = @read_product()
  while @tokens.peek().text is "+" | "-" {
    operator: Operator = if @tokens.advance().text == "+" { :add } else { :subtract }
    right = @read_product()
    sum = @amount_since(sum.span.start, :binary(operator, sum.amount(), right.amount()))
  }

  sum
}

fn Parser.read_product(edit self) -> Phrase {
  var product = @read_negation()
  while @tokens.peek().text is "*" | "/" {
    operator: Operator = if @tokens.advance().text == "*" { :multiply } else { :divide }
    right = @read_negation()
    product = @amount_since(product.span.start, :binary(operator, product.amount(), right.amount()))
  }

  product
}

fn Parser.read_negation(edit self) -> Phrase {
  start = @tokens.start()
  if not @tokens.eat("-") { return @read_power() }
  operand = @read_power().amount()
  @amount_since(start, :negate(operand))
}

fn exponent_in(token: Token) -> Fraction? {
  :number(value) = token.kind else return none
  if fraction.whole(max_exponent).is_below(value) { none } else { value }
}

fn Parser.read_power(edit self) -> Phrase {
  base = @read_operand()
  if not @tokens.eat("^") { return base }
  exponent =
    exponent_in(@tokens.peek()) else fail @tokens.unexpected("an exponent from 0 to {max_exponent}")

  _ = @tokens.advance()
  power: Expression = if exponent.is_whole() and exponent.top().to_int() is some(times) {
    :power(base.amount(), Size(times))
  } else {
    :call(:power(exponent), base.amount())
  }

  @amount_since(base.span.start, power)
}

// These names aren't reserved, so a file may have its own meaning for them.
fn function_named(name: Str) -> Function? {
  match name {
    "ln" => :ln
    "log10" => :log10
    "exp" => :exp
    "sqrt" => :power(fraction.whole(2).inverse())
    else => none
  }
}

fn Parser.read_operand(edit self) -> Phrase {
  Token { kind, text, span } = copy @tokens.peek()
  start = span.start
  if kind is :number(_) {
    value = @read_number()
    return @amount_since(start, :number(value))
  }

  node = if @tokens.eat("(") {
    inner = @read_or()
    @tokens.demand(")")
    return Phrase { content: inner.content, span: @tokens.since(start) }
  } else if @tokens.eat("if") {
    @read_branch(start)
  } else if text is "min" | "max" | "abs" | "clamp" {
    @read_built_in()
  } else if function_named(text) is some(function) and not @own_names.has(text) {
    _ = @tokens.advance()
    argument = @read_argument()
    @add(:call(function, argument), @tokens.since(start))
  } else if kind == :word and not keywords.has(text) {
    @read_name()
  } else {
    fail @tokens.unexpected("a number, a name or `(`")
  }

  Phrase { content: :amount(node), span: @tokens.since(start) }
}

fn Parser.read_branch(edit self, start: Size) -> NodeId {
  condition = @read_or().condition()
  @tokens.demand("then")
  yes = @read_amount()
  @tokens.demand("else")
  no = @read_amount()
  first = @nodes.size
  _ = @add_branches(condition, yes, no, @tokens.since(start))
  @add_construct(first, :conditional)
}

// Adds a branch for each comparison, so that one is only tested if those before it left the answer
// open.
fn Parser.add_branches(
  edit self,
  condition: Condition,
  yes: NodeId,
  no: NodeId,
  span: Span,
) -> NodeId {
  match condition {
    :compare(threshold) => @add(:branch(threshold, yes, no), span)
    :opposite(inner) => @add_branches(inner, no, yes, span)
    :all(parts) => {
      var rest = yes
      for each in reverse parts { rest = @add_branches(each, rest, no, span) }
      rest
    }
    :any(parts) => {
      var rest = no
      for each in reverse parts { rest = @add_branches(each, yes, rest, span) }
      rest
    }
  }
}

fn Parser.read_built_in(edit self) -> NodeId {
  name = @tokens.advance()
  @tokens.demand("(")
  var arguments: List<NodeId> = [@read_amount()]
  while @tokens.eat(",") { arguments.push(@read_amount()) }
  @tokens.demand(")")
  span = @tokens.since(name.span.start)
  first = @nodes.size
  syntax: Syntax = match (name.text[..], arguments[..]) {
    ("abs", [value]) => {
      negated = @add(:negate(value), span)
      _ = @add(:binary(:max, value, negated), span)
      :absolute(value)
    }
    ("clamp", [value, low, high]) => {
      raised = @add(:binary(:max, value, low), span)
      _ = @add(:binary(:min, raised, high), span)
      :extreme
    }
    ("min" | "max", [value, _, ..]) => {
      operator: Operator = if name.text == "min" { :min } else { :max }
      var extreme = value
      for argument in arguments[1..] { extreme = @add(:binary(operator, extreme, argument), span) }
      :extreme
    }
    ("abs", _) => fail SourceError { message: "`abs` takes one value", span }
    ("clamp", _) => fail SourceError { message: "`clamp` takes a value, a floor and a cap", span }
    else => fail SourceError { message: "`{name.text}` takes two values or more", span }
  }

  @add_construct(first, syntax)
}

fn Parser.read_name(edit self) -> NodeId {
  name = @tokens.advance()
  meaning = copy @names.get(name.text)
    else fail SourceError { message: "`{name.text}` isn't declared above this", span: name.span }

  match meaning {
    :value(node) => node
    :signal(index) => @add(:signal(index), name.span)
    :curve(index) => {
      argument = @read_argument()
      @add(:lookup(index, argument), @tokens.since(name.span.start))
    }
    :steps(rows) => {
      argument = @read_argument()
      first = @nodes.size
      var added = Table {}
      _ = @add_steps(rows, argument, @tokens.since(name.span.start), edit added)
      @add_construct(first, :steps(added))
    }
  }
}

fn Parser.read_argument(edit self) -> NodeId {
  @tokens.demand("(")
  argument = @read_amount()
  @tokens.demand(")")
  argument
}

// Steps become a binary search, in which each threshold is located at its own point.
fn Parser.add_steps(
  edit self,
  rows: [Row],
  argument: NodeId,
  span: Span,
  edit added: Table,
) -> NodeId {
  if rows is [row] {
    output = @add(:number(row.point.y), span)
    added.outputs.push(output)
    return output
  }

  middle = rows.size / 2
  edge = @add(:number(rows[middle].point.x), rows[middle].span)
  threshold = Threshold {
    left: argument,
    relation: :at_least,
    right: edge,
    span: rows[middle].span,
  }

  below = @add_steps(rows[..middle], argument, span, edit added)
  added.thresholds.push(threshold)
  above = @add_steps(rows[middle..], argument, span, edit added)
  @add(:branch(threshold, above, below), span)
}
