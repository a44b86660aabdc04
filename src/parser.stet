// Reads a formula's source: its declarations here, and its expressions in the part.
import ./formula {
  Construct, Curve, Direction, Expression, Formula, Node, NodeId, Operator, Point, Relation, Signal,
  Span, Syntax, Table, Threshold,
}
import ./fraction { Fraction }
import ./functions { Function }
import ./tokens { SourceError, Token, Tokens }

part expressions

const keywords: List<Text> = [
  "signal", "curve", "steps", "let", "score", "if", "then", "else", "and", "or", "not", "min",
  "max", "abs", "clamp",
]

const declaring_words: List<Text> = ["signal", "curve", "steps", "let"]

// What a name stands for.
type Meaning = signal(Size) | curve(Size) | steps(List<Row>) | value(NodeId)

// A point of a curve or of steps, and where it's written.
data Row { point: Point, span: Span }

type Parser {
  tokens: Tokens,
  own_names: Set<Text>,  // All that the file declares, even further down.
  names: Map<Text, Meaning> = Map(),
  signals: List<Signal> = [],
  curves: List<Curve> = [],
  nodes: List<Node> = [],
  constructs: List<Construct> = [],
  depths: List<Int> = [],  // One for each node.
  table_names: Map<Span, Text> = Map(),
}

pub fn parse(source: Str) -> Formula fails SourceError {
  tokens = Tokens(source)
  var parser = Parser { own_names: tokens.following(declaring_words), tokens }
  parser.read_file() catch TooDeep(_) {
    fail SourceError { message: "this is nested too deeply", span: parser.tokens.peek().span }
  }
}

fn Parser.read_file(edit self) -> Formula {
  while not @tokens.eat("score") { @read_declaration() }
  @tokens.demand("=")
  score = @read_amount()
  if @tokens.peek().kind != :end { fail @tokens.unexpected("the file to end after the score") }
  Formula {
    signals: @signals,
    curves: @curves,
    nodes: @nodes,
    score,
    constructs: @constructs,
    token_count: @tokens.count(),
    table_names: @table_names,
    own_names: @own_names,
  }
}

fn Parser.read_declaration(edit self) {
  keyword = copy @tokens.peek().text
  if not declaring_words.has(keyword) {
    fail @tokens.unexpected("`signal`, `curve`, `steps`, `let` or `score`")
  }

  _ = @tokens.advance()
  name = @read_new_name()
  @tokens.demand(if keyword == "signal" { ":" } else { "=" })
  meaning: Meaning = match keyword {
    "signal" => {
      signal = @read_signal(name)
      @signals.push(signal)
      :signal(@signals.size - 1)
    }
    "curve" | "steps" => {
      // One step is a flat curve. As steps, it would drop its argument and any division in that.
      rows = @read_rows()
      if keyword == "curve" or rows.size == 1 {
        @add_curve(name, rows)
      } else {
        for row in rows { @table_names[row.span] = name }
        :steps(rows)
      }
    }
    else => :value(@read_amount())
  }

  @names[name] = meaning
}

fn Parser.add_curve(edit self, name: Str, rows: [Row]) -> Meaning {
  // allow(slow-guard): a curve's order is checked once, as it's read.
  @curves.push(Curve { name, points: rows.map(row => row.point) })
  :curve(@curves.size - 1)
}

fn Parser.read_new_name(edit self) -> Text {
  if @tokens.peek().kind != :word { fail @tokens.unexpected("a name") }
  Token { text, span, .. } = @tokens.advance()
  if keywords.has(text) {
    fail SourceError { message: "`{text}` is a reserved word", span }
  }

  if @names.has(text) {
    fail SourceError { message: "`{text}` is already declared", span }
  }

  text
}

// Reads the rest of `signal links: whole 0 to 500, increasing`.
fn Parser.read_signal(edit self, name: Str) -> Signal {
  is_whole = @tokens.eat("whole")
  start = @tokens.start()
  low = @read_constant()
  @tokens.demand("to")
  high = @read_constant()
  span = @tokens.since(start)
  if high.is_below(low) { fail SourceError { message: "this range is empty", span } }
  if is_whole and not (low.is_whole() and high.is_whole()) {
    fail SourceError { message: "a whole signal's range needs whole ends", span }
  }

  @tokens.demand(",")
  direction = Direction.from_name(@tokens.peek().text)
  if direction is none and @tokens.peek().text != "any" {
    fail @tokens.unexpected("`increasing`, `decreasing` or `any`")
  }

  _ = @tokens.advance()
  Signal { name, low, high, is_whole, direction }
}

// Reads `(0, 0), (10, 0.5), (100, 1)`.
fn Parser.read_rows(edit self) -> List<Row> {
  var rows = List<Row>()
  while rows.is_empty() or @tokens.eat(",") {
    start = @tokens.start()
    @tokens.demand("(")
    x = @read_constant()
    @tokens.demand(",")
    y = @read_constant()
    @tokens.demand(")")
    span = @tokens.since(start)
    if rows.last() is some(previous) and not previous.point.x.is_below(x) {
      fail SourceError { message: "each point needs a larger input than the one before it", span }
    }

    rows.push(Row { point: Point { x, y }, span })
  }

  rows
}

// Reads a number such as 5, -0.25 or 1/3.
fn Parser.read_constant(edit self) -> Fraction {
  start = @tokens.start()
  top = if @tokens.eat("-") { @read_number().negated() } else { @read_number() }
  if not @tokens.eat("/") { return top }
  bottom = @read_number()
  if bottom.is_zero() {
    fail SourceError { message: "this divides by zero", span: @tokens.since(start) }
  }

  top.over(bottom)
}

fn Parser.read_number(edit self) -> Fraction {
  :number(value) = copy @tokens.peek().kind else fail @tokens.unexpected("a number")
  _ = @tokens.advance()
  value
}
