// Writes one threshold in several places, of which only some matter, and sees which is named.
import random
import ./printed { analyzed }
import ./samples { pick }

// What a copy does to the score.
table Role | arm: Str                | is_used: Bool {
  unused   | "(x - 1) / (x - 1 + y)" | false
  weighs_0 | "(x - 1) / (x - 1 + y)" | false
  idle     | "0"                     | false
  harmless | "z"                     | true
  pole     | "(x - 1) / (x - 1 + y)" | true
  // This touches zero at an irrational y.
  unclear  | "y^4 - 4 * y^2 + 4"     | true
}

// Each number gives another way to write `x > 1`.
fn spelling(edit rng: random.Rng, n: Int) -> Text {
  pick(edit rng, ["{n} * x > {n}", "{n} < {n} * x", "x + {n} > {n + 1}"])
}

fn check_names(edit rng: random.Rng, roles: [Role]) {
  var text = "signal x: 1 to 9, increasing\nsignal y: 0 to 2, any\nsignal z: 0 to 1, any\n"
  var parts = List<Text>(), conditions = List<Text>()
  for i, role in roles {
    condition = spelling(edit rng, i + 1)

    // Two copies may only matter together.
    again = pick(edit rng, ["", "", " and x > 1", " or x > 1"])
    text.add("let v{i} = if {condition}{again} then {role.arm} else 0\n")
    conditions.push(condition)
    if role != :unused {
      parts.push(if role == :weighs_0 { "0 * v{i}" } else { "v{i}" })
    }
  }

  rng.shuffle(edit parts)
  printed = analyzed(text + "score = {parts.join(" + ")}", 20).report(:full)
  if (roles.find(:pole) else roles.find(:unclear)) is some(at) {
    expect printed.contains("\n  f:{4 + at}:13: couldn't ")
    expect roles[at] == :pole or printed.contains("the jump at `{conditions[at]}` is")
  } else {
    first = roles.find_where(role => role.is_used) else panic("one is used")
    expect printed.contains("x: proved") and printed.count("the jump at") == 1
    expect printed.contains("the jump at `{conditions[first]}` is")
  }
}

test "the copy that's named is the first that's used, or that causes the doubt" (seed: u32) {
  var rng = random.new(seed)
  last: Role = pick(edit rng, [:harmless, :pole, :unclear])
  others: List<Role> = [:unused, :weighs_0, :idle, :harmless, last]
  var roles = List.filled_by(1 + rng.below(4), _ => pick(edit rng, others)) + [last]
  rng.shuffle(edit roles)
  check_names(edit rng, roles)
}
