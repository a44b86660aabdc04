// How long a fraction is, and so how many steps it takes to work with. The weights were measured.
part of fraction

import arrays

// These count limbs, which are digits in base 2^64.
pub data Length { top: Int, bottom: Int }

fn limbs_in(n: Integer) -> Int { n.magnitude.limbs.size }

fn length_of(top: Integer, bottom: Integer) -> Length {
  Length { top: limbs_in(top), bottom: limbs_in(bottom) }
}

pub fn Fraction.length(self) -> Length {
  match @parts {
    :small(_, _) => Length { top: 1, bottom: 1 }
    :large(parts) => length_of(parts.top, parts.bottom)
  }
}

pub fn Fraction.length_of_power(self, exponent: Size) -> Length {
  [top, bottom] = arrays.map([@top(), @bottom()], part => {
    bits = part.magnitude.bit_length()
    if bits <= 1 { 1 } else { bits * exponent / 64 + 1 }
  })

  Length { top, bottom }
}

// Long multiplication gives way to a method whose time grows about as the length does.
fn steps_for_product(a: Int, b: Int) -> Int { 30 + max(a, b) * min(min(a, b) / 2 + 2, 200) }

fn Length.steps_to_multiply(self, other: Length) -> Int {
  steps_for_product(@top, other.top) + steps_for_product(@bottom, other.bottom)
}

// To multiply each top by the other's bottom.
fn Length.steps_to_cross(self, other: Length) -> Int {
  steps_for_product(@top, other.bottom) + steps_for_product(@bottom, other.top)
}

// To find a common divisor of this many limbs, and divide by it. This is most of the work.
fn Length.steps_to_reduce(self, common: Int) -> Int {
  (shorter, longer) = (min(@top, @bottom), max(@top, @bottom))
  euclid = max(shorter - common, 0) * (300 + 3 * (shorter + common))
  250 + euclid + longer * min(8 + 2 * shorter, 1500)
}
