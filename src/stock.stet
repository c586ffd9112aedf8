// An index of the summaries that are in a workstation's memory, by the piece that each is for.
// There may be a great many, so finding those that can go mustn't mean looking at the rest.
import ./job { PieceId }
import ./plan { Branch, Plan }

type Inputs = Map<PieceId, List<PieceId>>

pub type Stock { by_branch: Map<Branch, Inputs> = Map() }

pub fn Stock.new() -> Stock { Stock {} }

pub fn Stock.add(edit self, plan: Plan, parent: PieceId, summary: PieceId) {
  @by_branch.get_or_insert(plan[parent].branch, Map()).get_or_insert(parent, []).push(summary)
}

pub fn Stock.remove_inputs(edit self, plan: Plan, parent: PieceId) {
  edit inputs = @by_branch.get(plan[parent].branch) else return
  inputs.swap_remove(parent)
  if inputs.is_empty() { @by_branch.swap_remove(plan[parent].branch) }
}

// Removes and returns the summaries for every other branch.
pub fn Stock.keep_branches(edit self, branches: Set<Branch>) -> List<PieceId> {
  var removed = List<PieceId>()
  for branch, inputs in @by_branch {
    if not branches.has(branch) { removed += inputs.values().flat_map(summaries => summaries) }
  }

  @by_branch.retain((branch, _) => branches.has(branch))
  removed
}

// Removes and returns the summaries for every other piece.
pub fn Stock.keep_parents(edit self, plan: Plan, parents: [PieceId]) -> List<PieceId> {
  var removed = List<PieceId>(), emptied = List<PieceId>()
  for _, inputs in @by_branch {
    for parent, summaries in inputs {
      if parents.has(parent) { continue }
      removed.extend(summaries)
      emptied.push(parent)
    }
  }

  for parent in emptied { @remove_inputs(plan, parent) }
  removed
}
