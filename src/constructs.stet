// What the user wrote, where the parser has rewritten that as several nodes. A proof needn't know,
// but blame has to mark a whole `abs` or `if`, and never one of its parts.
part of formula

// Its parts are a run of nodes that ends with `whole`, which has its value. Nothing outside it uses
// any other.
pub data Construct { syntax: Syntax, whole: NodeId }

pub type Syntax =
  | conditional                 // An `if`, which has a branch for each of its comparisons.
  | extreme                     // `min`, `max` or `clamp`, which takes its arguments two at a time.
  | absolute(argument: NodeId)  // `abs`, which is the greater of its argument and the opposite.
  | steps(Table)                // One use of a `steps` table, which is a binary search.

// The output of each row, and the threshold of each row but the first.
pub data Table { outputs: List<NodeId> = [], thresholds: List<Threshold> = [] }

// The node that has the value of what was written, of which this one may be just a part.
pub fn Formula.whole(self, id: NodeId) -> NodeId {
  if @nodes[id].construct is some(index) { @constructs[index].whole } else { id }
}

// The next part of the same construct, on the way to its whole.
pub fn Formula.next_part(self, id: NodeId) -> NodeId? {
  if @whole(id) == id { none } else { id + 1 }
}

// The table that this node is a part of.
pub fn Formula.table_at(self, id: NodeId) -> read Table? {
  if @constructs[try @nodes[id].construct].syntax is :steps(found) { found } else { none }
}

// A node's operands, less the second copy of its argument that stands for `abs`.
pub fn Formula.written_operands(self, id: NodeId) -> List<NodeId> {
  if @nodes[id].construct is some(index) and @constructs[index].syntax is :absolute(argument) {
    return [argument]
  }

  @nodes[id].expression.operands()
}
