// Splits a formula's source into tokens, and steps through them.
import scan
import ./formula { Span }
import ./fraction { Fraction }

pub data SourceError { message: Text, span: Span }

pub type Kind = word | number(Fraction) | symbol | end
pub data Token { kind: Kind, text: Text, span: Span }

const digits = ascii_set("0123456789")
const word_bytes = ascii_set_where(c => c is 'a'..='z' | 'A'..='Z' | '0'..='9' | '_')

// A symbol comes before any shorter one that it starts with.
const symbols: List<Text> = [
  "<=", ">=", "==", "!=", "<", ">", "=", "+", "-", "*", "/", "^", "(", ")", ",", ":",
]

fn read_token(edit input: scan.Scanner) -> Token {
  first = input.skip_to_token()
  start = input.offset()
  kind: Kind = if first is none {
    :end
  } else if not input.eat_while(digits).is_empty() {
    if input.eat(".") { input.skip_while(digits) }
    input.skip_while(word_bytes)
    value = fraction.parse_decimal(input.text_since(start)) else {
      message = "write a number in plain digits, such as 12 or 0.25"
      fail SourceError { message, span: Span { start, end: input.offset() } }
    }

    :number(value)
  } else if not input.eat_while(word_bytes).is_empty() {
    :word
  } else if symbols.any(symbol => input.eat(symbol)) {
    :symbol
  } else {
    _ = input.next()
    message = "this character isn't part of a formula"
    fail SourceError { message, span: Span { start, end: input.offset() } }
  }

  Token { kind, text: input.text_since(start), span: Span { start, end: input.offset() } }
}

// The last token is always `:end`, and is never stepped over.
pub type Tokens { all: List<Token>, position: Size = 0 }

pub fn Tokens.new(source: Str) -> Tokens {
  var input = scan.new(source, scan.Comments { line: "#" }), all = List<Token>()
  while all.last()?.kind != :end { all.push(read_token(edit input)) }
  Tokens { all }
}

pub fn Tokens.count(self) -> Size { @all.size - 1 }

// Each token's text that comes right after one of these, anywhere in the source.
pub fn Tokens.following(self, words: [Text]) -> Set<Text> {
  var found = Set<Text>()
  for i in 1..@all.size {
    if words.has(@all[i - 1].text) { _ = found.add(@all[i].text) }
  }

  found
}

pub fn Tokens.peek(self) -> read Token { @all[@position] }

pub fn Tokens.advance(edit self) -> Token {
  token = copy @peek()
  if token.kind != :end { @position += 1 }
  token
}

pub fn Tokens.eat(edit self, text: Str) -> Bool {
  if @peek().text != text { return false }
  _ = @advance()
  true
}

pub fn Tokens.demand(edit self, text: Str) {
  if not @eat(text) { fail @unexpected("`{text}`") }
}

pub fn Tokens.unexpected(self, wanted: Str) -> SourceError {
  token = @peek()
  found = if token.kind == :end { "the end of the file" } else { "`{token.text}`" }
  SourceError { message: "expected {wanted}, but found {found}", span: token.span }
}

// Where the next token starts.
pub fn Tokens.start(self) -> Size { @peek().span.start }

// From `start` to the end of the last token that was stepped over.
pub fn Tokens.since(self, start: Size) -> Span { Span { start, end: @all[@position - 1].span.end } }

test "tokens skip comments, and take the longest symbol" {
  tokens = Tokens("a_1<=0.5 # <\n<")
  expect tokens.all.map(token => token.text) == ["a_1", "<=", "0.5", "<", ""]
}

test "a malformed number or a stray character is located" {
  expect Tokens("x 1e3") fails SourceError { span: Span { start: 2, end: 5 }, .. }
  expect Tokens("x 1. ") fails SourceError { span: Span { start: 2, end: 4 }, .. }
  expect Tokens("x × y") fails SourceError { span: Span { start: 2, end: 4 }, .. }
}
