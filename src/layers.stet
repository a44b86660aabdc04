// Finds the layers in a formula: parts such as `let fresh = 1 / (1 + age / 7)^2`, of which the rest
// only needs to know the range, and which way they move. Multiplying them all out would make
// polynomials that are far too large to bound. Any choice of layers is sound.
import ./formula { Formula, NodeId }
import ./lowering { Lowered }
import ./terms { TermId }
import ./work { Work }

// Returns some choices of layers to try, with the likeliest first.
//
// A part is *closed* if nothing else uses what it's made of. Nothing is lost by hiding that, so
// it's always a layer. Where one signal feeds several layers, those aren't closed, but tend to be
// used more than once. So does a mere step within a layer, such as `a * b`, which is better
// multiplied out, and only its small size tells it apart. That's a guess, so the other choices have
// all of the shared parts, or none.
pub fn choices(formula: Formula, lowered: Lowered) -> List<Set<NodeId>> {
  Work.spend(600 * formula.nodes.size)
  uses = Uses.of(formula, lowered)
  var all = List<Set<NodeId>>()
  for least_size in [3, 1, formula.nodes.size + 1] {
    chosen = uses.layers(formula, least_size)
    if not chosen.is_empty() { _ = all.push_unique(chosen) }
  }

  all
}

// How the score uses each part. An expression that's written twice is one part, which goes by its
// first node.
type Uses {
  parts: List<NodeId>,  // One for each node.
  // For each part but the score, the nearest one that every path to it from the score goes through.
  owners: Map<NodeId, NodeId> = Map(),
  shared: Set<NodeId> = Set(),
  open: Set<NodeId> = Set(),  // These aren't closed.
}

fn Uses.of(formula: Formula, lowered: Lowered) -> Uses {
  var firsts = Map<TermId, NodeId>()
  var uses = Uses {
    parts: List.filled_by(lowered.values.size, id => firsts.get_or_insert(lowered.values[id], id)),
  }

  score = uses.parts[formula.score]
  for id in reverse 0..=score {
    if id != score and not uses.owners.has(id) { continue }
    for operand in formula.nodes[id].expression.operands() {
      if lowered.terms.all[lowered.values[operand]] is :constant(_) { continue }
      uses.add(uses.parts[operand], user: id)
    }
  }

  uses
}

// All uses of `user` have to be added first.
fn Uses.add(edit self, part: NodeId, user: NodeId) {
  var lower = @owners.get(part) else user, higher = user
  if @owners.has(part) { _ = @shared.add(part) }

  // Follow the two paths up to where they meet. Each part on the way has one that goes around it.
  while lower != higher and not work.is_spent() {
    Work.spend(40)
    if higher < lower { swap(edit lower, edit higher) }
    _ = @open.add(lower)
    lower = @owners[lower]
  }

  @owners[part] = max(lower, higher)
}

// The closed parts, and the shared ones that use signals or layers at least this many times.
fn Uses.layers(self, formula: Formula, least_size: Int) -> Set<NodeId> {
  var chosen = Set<NodeId>(), sizes = List<Int>()
  for id, part in @parts {
    expression = formula.nodes[part].expression
    if expression is :signal(_) {
      sizes.push(1)
      continue
    }

    size = min(expression.operands().sum(operand => sizes[operand]), least_size)
    is_layer =
      (@owners.has(part) and not @open.has(part)) or (@shared.has(part) and size == least_size)
    if is_layer { _ = chosen.add(id) }
    sizes.push(if is_layer { 1 } else { size })
  }

  chosen
}
