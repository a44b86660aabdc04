// Shares a run's work among its stages. Each has its own, so that none can cost another an answer.
import ./formula { Formula }
import ./work { Work }

// Steps of work for each stage. Its jobs, such as one for each signal, share them as a `work.Pool`.
pub data Budget {
  plain: Int,         // For divisions and signals, with the formula as it stands.
  layered: Int,       // For the same, with the formula in layers.
  small: Int = 0,     // For finding a reversal at small values.
  blame: Int = 0,     // For checking what counterexamples blame.
  rounding: Int = 0,  // For --decimals.
}

pub fn Budget.of(formula: Formula, effort: Int) -> Budget {
  plain = work.steps_for(effort, formula.token_count)
  (half, quarter, eighth) = (plain / 2, plain / 4, plain / 8)
  Budget { plain, layered: 3 * eighth, small: quarter, blame: half, rounding: half }
}

// A first try gets one part in this many, of the work that's left or else of the usual work.
const first_try_parts = 32

// A try at rounding gets no more than one part in this many of each.
const rounding_parts_of_rest = 4
const rounding_parts_of_usual = 16

fn usual_work(formula: Formula) -> Int { work.steps_for(work.usual_effort, formula.token_count) }

// A higher effort doesn't make this longer, since that would only put the layers off.
pub inline fn as_first_try<T>(formula: Formula, job: fn() -> T) -> T {
  work.within(min(Work.left(), usual_work(formula)) / first_try_parts, job)
}

// One try can't take so much that the rest get none. A higher effort doesn't make it longer, since
// some would never end.
pub inline fn as_try_at_rounding<T>(formula: Formula, job: fn() -> T) -> T {
  steps = min(Work.left() / rounding_parts_of_rest, usual_work(formula) / rounding_parts_of_usual)
  work.within(steps, job)
}
