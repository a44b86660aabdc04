// Checks --decimals on random formulas and pages.
import random
import /src/printed { Section, analyzed }
import /src/samples { pick }
import ./blame { check_blame }
import ./trial { Trial, blamed_values, nearest, nearest_apart }

// The rounded counterexample is still one, and has no more places than that takes. Its scores and
// its blame are those of the pages that it shows.
fn Trial.check_rounding(self, signal: Size, exact: Section, rounded: Section, least: Size) {
  (pages, _) = @check_pages(signal, exact)
  (shown_pages, shown_scores) = @check_pages(signal, rounded)
  choices = List.filled_by(21, extra => pages.map(page => nearest(page, least + extra)))
  @demand(
    shown_pages == (choices.first_where(each => @is_reversed(signal, each)) else pages),
    "the nearest pages",
  )

  scores = shown_pages.map(page => @score_of(page))
  @demand(shown_scores == nearest_apart(scores, least), "the nearest scores")
  _ = check_blame(self, signal, rounded, shown_pages, least)

  // Without rounding, other pages may be shown, to find the part that's at fault.
  own = @report_on(signal, shown_pages)
  if @check_pages(signal, own).0 != shown_pages { return }
  @demand(rounded.lines[4..] == own.lines[4..], "the blame of the pages that are shown")
  @demand(blamed_values(rounded) == nearest_apart(blamed_values(own), least), "its nearest values")
}

test "--decimals rounds each counterexample as far as it can, and changes nothing else" {
  set_time_limit(240s)
  var count = 0
  for seed in 0..300 {
    var rng = random.new(seed)
    model = if seed % 2 == 0 {
      samples.random_model(edit rng)
    } else {
      samples.random_junction(edit rng)
    }

    places: Size = pick(edit rng, [0, 0, 1, 2, 20])
    file = analyzed(model.source(), 10)
    trial = Trial { model, text: file.report(:full, places) }
    exact = printed.read_report(file.report(:full))
    rounded = printed.read_report(trial.text)
    expect rounded.summary == exact.summary and rounded.sections.size == exact.sections.size
    for i, section in exact.sections {
      if not section.verdict.starts_with("NOT") {
        expect rounded.sections[i] == section
        continue
      }

      signal =
        trial.model.axes.find_where(axis => axis.name == section.name) else panic("it's declared")
      trial.check_rounding(signal, section, rounded.sections[i], places)
      count += 1
    }
  }

  expect count > 100
}

test "--decimals rounds a counterexample as far as it can, wherever its pages are" {
  set_time_limit(120s)
  var rng = random.new(0), count = 0
  for _ in 0..1500 {
    trial = Trial { model: samples.random_model(edit rng), text: "" }
    pages = trial.random_reversal(edit rng) else continue
    places: Size = pick(edit rng, [0, 0, 1, 2])
    trial.check_rounding(0, trial.report_on(0, pages), trial.report_on(0, pages, places), places)
    count += 1
  }

  expect count > 300
}
