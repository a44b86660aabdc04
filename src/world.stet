// One page, as the claims about terms see it. None of this is built into the program.
import ./number { Number }

// A number for each variable, and for each term its value, or none if it's undefined. `Terms.fits`
// says that the values are the right ones.
pub spec data World {
  point: List<Number>,
  values: List<Number?>,
  is_total: Bool,  // Dividing by zero gives zero, as it does while the divisions are checked.
}

pub spec fn World.at(self, variable: Int) -> Number {
  opaque
  if 0 <= variable < @point.size { @point[variable] } else { number.zero() }
}

// Its first variables have these values.
pub spec fn World.is_at(self, page: [Number]) -> Bool {
  every i in 0..page.size { @at(i) == page[i] }
}

pub spec fn World.of(self, id: Int) -> Number? {
  opaque

  claim result is none or id < @values.size

  if 0 <= id < @values.size { @values[id] } else { none }
}

// The value of a term that's known to have one.
pub inline spec fn World.number(self, id: Int) -> Number { @of(id) else number.zero() }

pub inline spec fn World.defines(self, id: Int) -> Bool { @of(id) is not none }

pub inline spec fn World.quotient(self, a: Number, b: Number) -> Number? {
  if b == number.zero() and not @is_total { none } else { a.over(b) }
}

// Adds a value for one more term.
pub spec fn World.with_next(self, value: Number?) -> World {
  opaque

  claim result.point == @point, result.is_total == @is_total, result.values.size == @values.size + 1
  claim result.of(@values.size) == value
  claim every id: Size { id == @values.size or result.of(id) == @of(id) }
  claim every variable: Size { result.at(variable) == @at(variable) }

  World { ..self, values: @values + [value] }
}

pub proof fn is_at_its_point(w: World, page: [Number]) {
  require w.point == page
  claim w.is_at(page)
  claim every i: Size { i < page.size or w.at(i) == number.zero() }
}
