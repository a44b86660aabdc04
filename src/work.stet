// Limits the work of a run. It's counted in steps and never timed, so a report is the same on any
// machine. The counts are weighted so that a step takes about a nanosecond on an ordinary one.
//
// Code that does work spends steps, and a loop that could go on for long looks at what's left. Once
// that's gone, it gives an answer that's quick and still true, such as "unbounded".

// What the default effort allows, if a formula has no more than `usual_tokens`.
const usual_steps = 4_000_000_000
pub const usual_effort = 1000
const usual_tokens = 2000

// No run could take this many, and there's room to add to it.
const unlimited = 1 << 60

pub port Work {
  spend(steps: Int)
  left() readonly -> Int
  refuse()  // Notes that something wasn't worked out, because its numbers were too long.
  refusals() readonly -> Int
}

pub type Meter { steps: Int, refused: Int = 0 }

pub Meter is Work {
  fn spend(edit self, steps: Int) { @steps -= steps }
  fn left(self) -> Int { @steps }
  fn refuse(edit self) { @refused += 1 }
  fn refusals(self) -> Int { @refused }
}

// Reading a formula and printing a report aren't limited here.
default Work = Meter(unlimited)

pub fn Meter.new(steps: Int) -> Meter { Meter { steps } }

// How many steps an effort allows. Even the least gets half of the usual number, since it takes
// that much to examine one region of some formulas.
pub fn steps_for(effort: Int, tokens: Int) -> Int {
  each_token = effort.saturating_add(usual_effort)
    .saturating_mul(usual_steps / (2 * usual_effort * usual_tokens))
  min(each_token.saturating_mul(max(tokens, usual_tokens)), unlimited)
}

pub fn is_spent() -> Bool { Work.left() <= 0 }

// What one job may take, so that the next still gets some.
pub fn most() -> Int { Work.left() - Work.left() / 4 }

// Work that some jobs share. Each may take most of what's left, and however much the others have
// taken, it gets its share of a quarter more.
pub type Pool { left: Int, share: Int }

pub fn Pool.new(steps: Int, jobs: Int) -> Pool { Pool { left: steps, share: steps / (4 * jobs) } }

pub inline fn Pool.run<T>(edit self, job: fn() -> T) -> T {
  before = Work.left()
  result = within(max(@left - @left / 4, @share), job)
  taken = before - Work.left()
  Work.spend(-taken)
  @left -= taken
  result
}

// Runs a job as if just this many steps were left. What it takes comes out of what really is.
pub inline fn within<T>(steps: Int, job: fn() -> T) -> T {
  held_back = Work.left() - steps
  Work.spend(held_back)
  result = job()
  Work.spend(-held_back)
  result
}
