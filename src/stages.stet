// The stages of a run, in order. Each has its own work, which budget.stet shares out.
//
// 1. The analysis gives the verdicts, and so the exit code (analysis.stet).
// 2. Each counterexample's blame is checked, which may move its pages (cliffs.stet).
// 3. With --decimals, each is then rounded (decimals.stet).
// 4. The report is written (report.stet).
import ./analysis { Analysis }
import ./budget { Budget }
import ./cliffs
import ./decimals { Figures }
import ./formula { Formula }
import ./report { Detail, Source }
import ./work { Pool }

pub data Run { analysis: Analysis, report: Text }

// Counterexamples are rounded to `places`, if it's given.
pub fn run(source: Source, formula: Formula, effort: Int, detail: Detail, places: Size?) -> Run {
  found = analysis.analyze(formula, effort)
  Run { report: report_on(source, formula, found, effort, detail, places), analysis: found }
}

// The stages that come after the analysis.
pub fn report_on(
  source: Source,
  formula: Formula,
  found: Analysis,
  effort: Int,
  detail: Detail,
  places: Size?,
) -> Text {
  // A brief report shows no counterexample, so no work is done on them.
  figures: Map<Size, Figures> = if detail == :brief {
    Map()
  } else {
    figures_for(formula, found, effort, places)
  }

  report.render(source, formula, found, figures, detail)
}

// What to print for each signal that's reversed.
fn figures_for(
  formula: Formula,
  found: Analysis,
  effort: Int,
  places: Size?,
) -> Map<Size, Figures> {
  jobs = max(found.outcomes.count(outcome => outcome.verdict is :reversed(_)), 1)
  budget = Budget.of(formula, effort)
  var blame = Pool(budget.blame, jobs), rounding = Pool(budget.rounding, jobs)
  var figures = Map<Size, Figures>()
  for outcome in found.outcomes {
    :reversed(reversal) = outcome.verdict else continue
    traced = blame.run(() => cliffs.trace(formula, reversal))
    figures[outcome.signal] = match places {
      some(least) => rounding.run(() => decimals.rounded(formula, traced, least))
      none => decimals.as_found(traced)
    }
  }

  figures
}
