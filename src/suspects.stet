// Chooses the thresholds to try for each kind of suspect, and finds the first that's a cliff.
part of cliffs

// The suspected threshold, or else one that's near the suspect, if its jump is the wrong way.
fn find_cliff(formula: Formula, found: Counterexample) -> Culprit? {
  if work.is_spent() { return none }
  var pages = Pages(formula, found)
  mark = try match try found.suspect {
    :row(suspect) => pages.cliff_in_table(suspect.node)
    :comparison(suspect, forks) => pages.cliff_at_comparison(suspect, forks)
    :beyond_fork(_, forks) => pages.cliff_at_forks(forks)
    :expression(_) => none
  }

  Culprit { kind: :threshold, mark }
}

// A counterexample's two pages, and the line between them.
type Pages {
  formula: read Formula,
  found: read Counterexample,
  line: Line,
  gap: Range,
  before: Reading,
  after: Reading,
}

fn Pages.new(formula: Formula, found: Counterexample) -> Pages {
  (line, gap) = (Line(formula, found.signal, found.lower.page), gap_of(found))
  (before, after) = (line.read(gap.low), line.read(gap.high))
  Pages { formula, found, line, gap, before, after }
}

// The first row that's a cliff, in the table that has this branch.
fn Pages.cliff_in_table(edit self, branch: NodeId) -> Mark? {
  rows = @formula.table_at(branch) else panic("a row is in a table")
  node = @formula.whole(branch)
  for i, threshold in rows.thresholds {
    row = Switch { node, threshold, yes: rows.outputs[i + 1], no: rows.outputs[i] }
    held = try @before.holds(threshold)
    if @after.holds(threshold) == held or not @line.is_cliff(row, held, @gap) { continue }
    (from, to) = row.arms(held)
    values = try amounts.pair(@before.values[from], @before.values[to])
    return Mark { node, span: threshold.span, values }
  }

  none
}

// A guard is innocent if a page skips it, so for one of those, the forks are tried too.
fn Pages.cliff_at_comparison(edit self, suspect: Mark, forks: [NodeId]) -> Mark? {
  paths = @paths()
  var branches: List<NodeId> = [suspect.node]
  if paths.is_one_step and @is_guard(suspect.node) {
    branches.append(@comparisons_at(forks, paths))
  }

  cliff = try @first_cliff(branches, paths)
  if cliff == suspect.node { suspect } else { @mark_at(cliff) }
}

// An expression is innocent if a page skips it, so this tries the places where they part.
fn Pages.cliff_at_forks(edit self, forks: [NodeId]) -> Mark? {
  paths = @paths()
  @mark_at(try @first_cliff(@comparisons_at(forks, paths), paths))
}

// The nodes that each page reaches, and whether they're neighboring values of a whole signal.
data Paths { before: Set<NodeId>, after: Set<NodeId>, is_one_step: Bool }

fn Pages.paths(self) -> Paths {
  Paths {
    before: blame.reached(@formula, @before),
    after: blame.reached(@formula, @after),
    is_one_step: @formula.signals[@found.signal].is_whole and @gap.width() == one,
  }
}

// The branches that either page reaches in these forks' `if`s, from the outside in and from left to
// right.
fn Pages.comparisons_at(self, forks: [NodeId], paths: Paths) -> List<NodeId> {
  wholes = Set.of(forks.map(id => @formula.whole(id)))
  reached = paths.before.union(paths.after).keys()
  reached.filter(id => wholes.has(@formula.whole(id))).sorted().reversed()
}

fn Pages.first_cliff(edit self, branches: [NodeId], paths: Paths) -> NodeId? {
  for branch in branches {
    if work.is_spent() { break }
    switch = switch_at(@formula, branch)
    held = @before.holds(switch.threshold) else continue
    if @after.holds(switch.threshold) == held { continue }
    if @is_guarded_step(branch, paths) or @line.is_cliff(switch, held, @gap) { return branch }
  }

  none
}

fn Pages.mark_at(self, branch: NodeId) -> Mark? {
  with_enough_digits(@formula, @found, (a, b) => blame.at_threshold(@formula, branch, a, b))
}

fn switch_at(formula: Formula, node: NodeId) -> Switch {
  :branch(threshold, yes, no) = formula.nodes[node].expression else panic("a suspect is a branch")
  Switch { node, threshold, yes, no }
}

// A guard such as `n > 0` may have no jump to measure. If n is whole, its step is the jump, so long
// as both pages reach its `if`.
fn Pages.is_guarded_step(self, branch: NodeId, paths: Paths) -> Bool {
  whole = @formula.whole(branch)
  paths.is_one_step and paths.before.has(whole) and paths.after.has(whole) and @is_guard(branch)
}

fn Pages.is_guard(self, branch: NodeId) -> Bool {
  switch = switch_at(@formula, branch)
  (from, to) = switch.arms(@before.holds(switch.threshold) else return false)
  is_guarding(@before, switch.threshold, to) or is_guarding(@after, switch.threshold, from)
}

// Whether a page is exactly on a threshold, and this arm would have no value there.
fn is_guarding(reading: Reading, threshold: Threshold, arm: NodeId) -> Bool {
  reading.values[threshold.left] == reading.values[threshold.right]
    and reading.values[arm] is :undefined
}
