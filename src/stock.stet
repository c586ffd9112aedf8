// The rules for the summaries that wait in a workstation's memory. No other module puts one there
// or frees one.
import ./job { PieceId }
import ./memory { Memory }
import ./plan { Branch }
import ./turn { Turn }

// The summaries that are in memory for each piece.
type Inputs = Map<PieceId, Set<PieceId>>

// There may be a great many summaries, so finding those that can go mustn't mean looking at the
// rest. Only `keep` and `free` change this index, and each changes the memory with it.
pub type Stock { by_branch: Map<Branch, Inputs> = Map() }

pub fn Stock.new() -> Stock { Stock {} }

// Keeps a summary until its parent is solved, or spills it at once if there's no room.
pub fn Stock.keep(edit self, edit turn: Turn, edit memory: Memory, piece: PieceId) {
  if not memory.keep_summary(piece, turn.piece(piece).summary) { return turn.note(:spilled(piece)) }
  (branch, parent) = destination(turn, piece)
  @by_branch.get_or_insert(branch, Map()).get_or_insert(parent, Set()).add(piece)
  turn.note_detail(:kept_in_memory(piece))
}

// Does nothing if the summary isn't in memory.
pub fn Stock.free(edit self, edit turn: Turn, edit memory: Memory, piece: PieceId) {
  if not memory.drop_summary(piece) { return }
  (branch, parent) = destination(turn, piece)
  edit inputs = @by_branch[branch]
  edit summaries = inputs[parent]
  summaries.swap_remove(piece)
  if summaries.is_empty() { inputs.swap_remove(parent) }
  if inputs.is_empty() { @by_branch.swap_remove(branch) }
  turn.note_detail(:freed(:summary(piece)))
}

// Frees the summaries that are for any other branch than those.
pub fn Stock.free_unneeded(edit self, edit turn: Turn, edit memory: Memory, needed: Set<Branch>) {
  var unneeded = List<PieceId>()
  for branch, inputs in @by_branch {
    if not needed.has(branch) { unneeded += summaries_in(inputs, []) }
  }

  for piece in in_memory_order(memory, unneeded) { @free(edit turn, edit memory, piece) }
}

// Spills every summary but the inputs of the pieces that are under way.
pub fn Stock.spill(edit self, edit turn: Turn, edit memory: Memory, under_way: [PieceId]) {
  var unused = List<PieceId>()
  for _, inputs in @by_branch { unused += summaries_in(inputs, under_way) }
  for piece in in_memory_order(memory, unused) {
    @free(edit turn, edit memory, piece)
    turn.note(:spilled(piece))
  }
}

fn summaries_in(inputs: Inputs, except_for: [PieceId]) -> List<PieceId> {
  var found = List<PieceId>()
  for parent, summaries in inputs {
    if not except_for.has(parent) { found += summaries.keys() }
  }

  found
}

// The branch and the piece that a summary is for.
fn destination(turn: Turn, summary: PieceId) -> (Branch, PieceId) {
  parent = turn.piece(summary).parent else panic("the root's summary is never kept")
  (turn.setup.plan[parent].branch, parent)
}

// The order in which summaries are freed shows in the trace.
fn in_memory_order(memory: Memory, summaries: [PieceId]) -> List<PieceId> {
  summaries.sorted_by(piece => memory.summaries.position(piece) else panic("it's in stock"))
}
