// How many significant digits go to a logarithm, a root or an exponential. Two numbers that are
// close take many, and if they're equal no number is enough, so more are only used bit by bit.
import ./work

// That's enough to settle most signs, and few enough to be quick.
pub const usual_digits = 12

// The most that a region's bounds get, which is 384 at the default effort.
pub fn most_digits(effort: Int) -> Int { 4 * usual_digits + effort / 2 }

// The most that a pair of pages gets, if it was found by bounds that had this many.
pub fn digits_to_confirm(digits: Size) -> Size { 2 * max(digits, 2 * usual_digits) }

// Now and then a pair gets more, once a search has examined this many regions.
pub fn digits_after(examined: Int) -> Size { Size(6 * examined) }

// The most that a page gets if no search proposed it, whatever the effort.
pub const most_digits_for_a_page: Size = digits_after(work.usual_effort)
