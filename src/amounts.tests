import ./printed { read_number }
import ./samples { ratio }
import ./interval

fn value(text: Str) -> Value {
  (low, some(high)) = text.cut_text("..") else return :exact(read_number(text))
  :within(interval.between(read_number(low), read_number(high)))
}

fn shown(from: Str, to: Str) -> Text {
  found = pair(value(from), value(to)) else return "none"
  "{found.from} {found.to}{if found.is_nearest { "" } else { " or closer" }}"
}

test "a range has four digits, and a fraction stays exact" {
  expect shown("1.44269..1.44270", "0.910239..0.910240") == "1.442..1.443 0.9102..0.9103"
  expect shown("-1/3", "-123456.1..-123456") == "-1/3 -123500..-123400"
  expect shown("0.00001099912..0.00001099913", "1234567") == "0.00001099..0.000011 1234567"
}

test "two ranges get as few more digits as keep them from overlapping or touching" {
  expect shown("1.00011..1.00012", "1.00151..1.00152") == "1.0001..1.0002 1.0015..1.0016"
  expect shown("1.00011..1.00012", "1.00251..1.00252") == "1..1.001 1.002..1.003"
  expect shown("0.69314718055994531", "0.693147180559945309417..0.693147180559945309418")
    == "0.69314718055994531 0.6931471805599453094..0.6931471805599453095"
}

test "ranges that meet aren't shown, and one that may be either side of a decimal is wider" {
  expect shown("1..2", each("2", "2..3", "1.5", "0..3")) == "none"
  expect shown("1.99999..2.00001", "5") == "1.999..2.001 5 or closer"
  expect pair(:within(interval.everything), value("1")) is none
}

test "two ranges that are apart are shown apart" (start: i32, width: u8, gap: u8, scale: u32) {
  [a, b, c, d] = [0, Int(width) + 1, Int(width) + gap + 2, 2 * Int(width) + gap + 3].map(
    offset => ratio(Int(start) + offset, Int(scale) + 1)
  ) else panic("there are four")
  found = pair(:within(interval.between(a, b)), :within(interval.between(c, d)))
  expect found is some(both) and both.from.is_below(both.to)
}
