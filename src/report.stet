// Writes an analysis for a person to read.
import scan
import ./analysis { Analysis, Outcome }
import ./blame { Mark }
import ./counterexample { Counterexample }
import ./decimals { Figures }
import ./divisions { Hazard, Site }
import ./formula { Formula, Page, Span }
import ./verdicts { Doubt, Finding }
import ./wording { describe_range }

// How many of a proof's findings are listed, unless all are asked for.
const findings_shown = 8

// A quoted line is cut to about this many bytes on each side of the place where a span starts.
const quoted_bytes = 100

// A formula's text, and the name of its file.
pub data Source { name: Str, text: Str }

pub fn Source.locate(self, span: Span) -> Text {
  position = scan.position(@text, span.start)
  "{@name}:{position.line}:{position.column}"
}

// Returns the line where a span starts, and under it a line that marks the span.
pub fn Source.quote(self, span: Span) -> List<Text> {
  line_start = if @text[..span.start].find_last('\n') is some(at) { at + 1 } else { 0 }
  before = @text[line_start..span.start].last_bytes(quoted_bytes).trim_start()
  rest = @text[span.start..].cut('\n').0.first_bytes(quoted_bytes).trim_end()
  marked = rest.first_bytes(span.end - span.start)
  [
    printable(before + rest),
    " ".repeat(before.char_count()) + "^".repeat(max(marked.char_count(), 1)),
  ]
}

// A comment may hold anything, including a terminal's escape codes.
fn printable(text: Str) -> Text {
  var safe = ""
  for c in text.chars {
    safe.push_char(if c == '\t' or c.is_unsafe_to_print() { ' ' } else { c })
  }

  safe
}

// A span's text on one line.
fn Source.excerpt(self, span: Span) -> Text {
  @text[span.start..span.end].lines()
    .map(line => line.cut('#').0)
    .join(" ")
    .words()
    .list()
    .join(" ")
}

pub type Detail = brief | usual | full

// `figures` has what to print for each signal that's reversed. A brief report doesn't use it.
pub fn render(
  source: Source,
  formula: Formula,
  analysis: Analysis,
  figures: Map<Size, Figures>,
  detail: Detail,
) -> Text {
  proved = analysis.outcomes.count(outcome => outcome.verdict is :proved(_))
  reversed = analysis.outcomes.count(outcome => outcome.verdict is :reversed(_))
  var report = Report { source, formula, detail }
  if analysis.hazard is some(hazard) { report.add_hazard(hazard) }
  for outcome in analysis.outcomes { report.add_outcome(outcome, figures) }
  report.add_heading(
    "{proved} proved, {reversed} reversed, {analysis.outcomes.size - proved - reversed} undecided"
  )
  report.text
}

type Report { source: Source, formula: read Formula, detail: Detail, text: Text = "" }

fn Report.add_heading(edit self, line: Str) { @text.add("{line}\n") }

fn Report.add(edit self, line: Str) {
  if @detail != :brief { @text.add("{line}\n") }
}

fn Report.add_located(edit self, span: Span, message: Str) {
  @add("  {@source.locate(span)}: {message}")
  for line in @source.quote(span) { @add("    {line}") }
}

// How a report speaks of a site.
data Words { found: Text, question: Text, sure: Text, unsure: Text, risk: Text }

fn words_for(site: Site) -> Words {
  match site.fault {
    :division => Words {
      found: "DIVIDES BY ZERO",
      question: "whether it divides by zero",
      sure: "this divisor is zero",
      unsure: "this divisor may be zero",
      risk: "while this may divide by zero",
    }
    :logarithm | :root => Words {
      found: "HAS NO VALUE",
      question: "whether it has a value",
      sure: "this has no value",
      unsure: "this may have no value",
      risk: "while this may have no value",
    }
  }
}

fn Report.add_hazard(edit self, hazard: Hazard) {
  words = words_for(hazard.site())
  match hazard {
    :no_value(site, page) => {
      @add_heading("score: {words.found}")
      @add("  page: {@describe_page(page)}")
      @add_located(site.span, words.sure)
    }
    :undecided(site, conditions) => {
      @add_heading("score: UNDECIDED {words.question}")
      @add_located(site.span, "{words.unsure}{describe_conditions(conditions)}")
    }
    :too_long(_) => {
      @add_heading("score: UNDECIDED {words.question}")
      @add_too_long()
    }
  }

  @add("")
}

fn Report.add_outcome(edit self, outcome: Outcome, figures: Map<Size, Figures>) {
  (name, direction) = (copy @formula.signals[outcome.signal].name, outcome.direction.name)
  match outcome.verdict {
    :proved(findings) => {
      @add_heading("{name}: proved {direction}")
      @add_proof(findings)
    }
    :reversed(found) => {
      @add_heading("{name}: NOT {direction}")
      if @detail != :brief { @add_counterexample(name, found, figures[outcome.signal]) }
    }
    :undecided(doubt) => {
      @add_heading("{name}: UNDECIDED whether {direction}")
      @add_doubt(doubt)
    }
  }

  @add("")
}

fn Report.add_proof(edit self, findings: [Finding]) {
  if findings.is_empty() { @add("  it has only one value") }
  shown = if @detail == :full { findings } else { findings.first_items(findings_shown) }
  for finding in shown { @add("  {@describe_finding(finding)}") }
  if shown.size < findings.size {
    @add("  and {findings.size - shown.size} more, which --full lists")
  }
}

fn Report.describe_finding(self, finding: Finding) -> Text {
  subject = match finding.measure {
    :slope => "the slope"
    :step => "the change for a step of 1"
    :jump(threshold) => "the jump at {@describe_threshold(threshold)}"
  }

  "{subject} is {describe_range(finding.range)}{describe_conditions(finding.conditions)}"
}

fn Report.describe_threshold(self, threshold: Span) -> Text {
  quoted = "`{@source.excerpt(threshold)}`"
  if @formula.table_names.get(threshold) is some(table) { "{quoted} in {table}" } else { quoted }
}

fn describe_conditions(conditions: [Text]) -> Text {
  if conditions.is_empty() { "" } else { " where {conditions.join(" and ")}" }
}

fn Report.add_counterexample(edit self, name: Str, found: Counterexample, figures: Figures) {
  Figures { lower, higher, scores, culprit } = figures
  @add("  page A: {@describe_page(lower)}")
  @add("  page B: {@describe_page(higher)}")
  order = if found.higher.score.is_below(found.lower.score) { "lower" } else { "higher" }
  @add("  B has more {name}, but scores {order}: A = {scores.from}, B = {scores.to}")
  subject = match culprit.kind {
    :threshold => "crossing this threshold takes its branch"
    :expression => "this goes"
  }

  Mark { span, values, .. } = culprit.mark
  @add_located(span, "{subject} from {values.from} to {values.to}")
}

fn Report.describe_page(self, page: Page) -> Text {
  List.filled_by(page.size, i => "{@formula.signals[i].name} = {page[i]}").join(", ")
}

fn Report.add_doubt(edit self, doubt: Doubt) {
  match doubt {
    :unsettled(expression, finding) => @add_unsettled(expression, finding)
    :unsettled_jump(threshold, finding) => @add_unsettled(threshold.span, finding)
    :no_limit(threshold) => @add_no_limit(threshold.span)
    :no_score(site) => @add_located(site.span, "there's no proof {words_for(site).risk}")
    :too_long => @add_too_long()
  }
}

fn Report.add_no_limit(edit self, threshold: Span) {
  var message = "couldn't measure the jump, since a divisor may near zero at this threshold"
  if @formula.nodes.any(node => node.expression.fault() is some((:logarithm | :root, _))) {
    message.add(", or the input of a logarithm or a root may")
  }

  @add_located(threshold, message)
}

fn Report.add_too_long(edit self) {
  @add_located(@formula.nodes[@formula.score].span, "the exact numbers here grew too long")
}

fn Report.add_unsettled(edit self, span: Span, finding: Finding) {
  @add("  all that's known is that {@describe_finding(finding)}")
  @add_located(span, "couldn't decide which way this moves the score")
}
