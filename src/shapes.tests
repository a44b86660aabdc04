// Random formulas that have logarithms, roots and exponentials. They have their own evaluator here,
// in floating point, which shares no arithmetic with the program and passes over any close call.
import random
import ./samples { pick }

pub type Shape =
  | signal(Size)
  | number(F64)
  | apply(Text, Shape, Shape)
  | call(Text, Shape)  // A function's name, or an exponent.
  | choose(left: Shape, Text, right: Shape, yes: Shape, no: Shape)

pub const names: List<Text> = ["x", "y", "z"]

pub fn random_shape(edit rng: random.Rng, depth: Int) -> Shape {
  if depth <= 0 or rng.below(8) == 0 {
    return if rng.below(3) == 0 {
      :number(pick(edit rng, [0.0, 0.5, 1.0, 2.0, 4.0, 10.0]))
    } else {
      :signal(rng.below(2))
    }
  }

  (a, b) = (random_shape(edit rng, depth - 1), random_shape(edit rng, depth - 1))
  (logarithm, root) = (pick(edit rng, ["ln", "log10"]), pick(edit rng, ["sqrt", "0.8", "1.5"]))
  symbol = pick(edit rng, ["<", "<=", ">", ">="])
  match rng.below(16) {
    0 => :call("exp", a)
    1 => :call("exp", :apply("-", :number(0.0), a))
    2 | 3 => :call(logarithm, :apply("+", :number(1.0), a))
    4 => :choose(a, ">", :number(0.0), :call(logarithm, a), b)
    5 | 6 => :call(root, a)
    7 => :call(root, :apply("max", a, :number(0.0)))
    8 => :choose(a, symbol, random_shape(edit rng, 0), :apply("+", a, b), b)
    // These branches meet.
    9 => :choose(a, symbol, b, :call(root, a), :call(root, b))
    else => :apply(pick(edit rng, ["+", "+", "*", "*", "-", "/", "min"]), a, b)
  }
}

pub fn Shape.source(self) -> Text {
  match self {
    :signal(index) => names[index]
    :number(value) => "{value}"
    :apply(name, a, b) if name is "min" | "max" => "{name}({a.source()}, {b.source()})"
    :apply(symbol, a, b) => "({a.source()} {symbol} {b.source()})"
    :call(name, a) if name[0].is_letter() => "{name}({a.source()})"
    :call(exponent, a) => "({a.source()}^{exponent})"
    :choose(left, symbol, right, yes, no) =>
      "(if {left.source()} {symbol} {right.source()} then {yes.source()} else {no.source()})"
  }
}

pub data Float { value: F64, is_exact: Bool }
pub type Trouble = no_value | too_close

fn Float.side(self, other: Float) -> Int {
  gap = @value - other.value
  if gap.abs() < 0.0001 and not (@is_exact and other.is_exact) { fail Trouble.too_close }
  if gap < 0.0 { -1 } else if gap > 0.0 { 1 } else { 0 }
}

fn exact(value: F64) -> Float { Float { value, is_exact: true } }

pub fn Shape.at(self, page: [F64]) -> Float fails Trouble {
  found = match self {
    :signal(index) => Float {
      value: page[index],
      is_exact: (4.0 * page[index]).round() == 4.0 * page[index],
    }
    :number(value) => exact(value)
    :apply(symbol, a, b) => applied(symbol, a.at(page), b.at(page))
    :call(name, a) => called(name, a.at(page))
    :choose(left, symbol, right, yes, no) => {
      side = left.at(page).side(right.at(page))
      holds = if side == 0 { symbol.ends_with("=") } else { symbol.starts_with("<") == (side < 0) }
      if holds { yes.at(page) } else { no.at(page) }
    }
  }

  // A large number would hide a small one's digits.
  if found.value.abs() > 10_000.0 { fail Trouble.too_close }
  found
}

fn applied(symbol: Str, a: Float, b: Float) -> Float {
  if symbol == "/" and b.side(exact(0.0)) == 0 { fail Trouble.no_value }
  value = match symbol {
    "+" => a.value + b.value
    "-" => a.value - b.value
    "*" => a.value * b.value
    "/" => a.value / b.value
    "min" => min(a.value, b.value)
    else => max(a.value, b.value)
  }

  Float { value, is_exact: a.is_exact and b.is_exact and symbol != "/" }
}

fn called(name: Str, input: Float) -> Float {
  if name == "exp" { return Float { value: input.value.exp(), is_exact: false } }
  side = input.side(exact(0.0))
  if side < 0 or (side == 0 and name is "ln" | "log10") { fail Trouble.no_value }
  value = match name {
    "ln" => input.value.ln()
    "log10" => input.value.log10()
    "sqrt" => input.value.sqrt()
    else => input.value.pow(name.to_float() else panic("it's an exponent"))
  }

  Float { value, is_exact: side == 0 }
}
