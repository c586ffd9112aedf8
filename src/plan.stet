// Decides who owns each piece. It depends only on the job, so every workstation has the same plan.
import ./job { Job, PieceId, StationId }

// With several subtrees each, the workstations' loads can be evened out.
const subtrees_per_station = 2

// A branch is a piece whose parent has another owner, or the root, with all below it that can be
// reached without a change of owner. It can only change hands as a whole.
pub data Branch { top: PieceId }

// A joint is above the subtrees, and its owner recruits helpers for it.
pub data Placement { owner: StationId, is_joint: Bool, branch: Branch }

pub type Plan = SideTable<PieceId, Placement>

// The totals for a piece and all that's below it.
data Subtree { work: Int, largest_piece: Int }

pub fn place(job: Job) -> Plan {
  subtrees = measure(job)
  work_limit = subtrees[job.root()].work / (subtrees_per_station * job.workstations.size)
  var plan = Plan.filled_by(subtrees.items, subtree => {
    fits_somewhere = job.workstations.any(each => each.memory >= subtree.largest_piece)
    is_joint = subtree.work > work_limit or not fits_somewhere
    Placement { owner: StationId(0), is_joint, branch: Branch { top: job.root() } }
  })

  deal_subtrees(edit plan, job, subtrees)
  deal_joints(edit plan, job, subtrees)
  find_branches(edit plan, job)
  plan
}

fn measure(job: Job) -> SideTable<PieceId, Subtree> {
  var subtrees = SideTable<PieceId, Subtree>()
  for piece in job.pieces {
    var subtree = Subtree { work: piece.work, largest_piece: piece.memory() }
    for input in piece.inputs {
      subtree.work += subtrees[input].work
      subtree.largest_piece = max(subtree.largest_piece, subtrees[input].largest_piece)
    }

    subtrees.push(subtree)
  }

  subtrees
}

// Gives each subtree, heaviest first, to the workstation that can hold it and would finish soonest.
fn deal_subtrees(edit plan: Plan, job: Job, subtrees: SideTable<PieceId, Subtree>) {
  var tops = List<PieceId>()
  for id: PieceId, piece in job.pieces {
    if plan[id].is_joint {
      tops += piece.inputs.filter(input => not plan[input].is_joint)
    }
  }

  var loads = SideTable<StationId, Int>.filled(job.workstations, 0)
  for top in tops.sorted_by(id => -subtrees[id].work) {
    Subtree { work, largest_piece } = subtrees[top]
    able = job.station_ids().filter(id => job.workstations[id].memory >= largest_piece)
    owner = able.min_by(id => F64(loads[id] + work) / F64(job.workstations[id].speed))
      else panic("a piece that fits nowhere is a joint")
    loads[owner] += work
    plan[top].owner = owner
  }

  for id: PieceId, piece in reverse job.pieces {
    if plan[id].is_joint { continue }
    for input in piece.inputs { plan[input].owner = plan[id].owner }
  }
}

// The lowest joints can all run at once, so they're spread out. Each higher one stays with the
// heaviest joint below it, which saves sending that summary.
fn deal_joints(edit plan: Plan, job: Job, subtrees: SideTable<PieceId, Subtree>) {
  var lowest_joints = SideTable<StationId, Int>.filled(job.workstations, 0)
  for id: PieceId, piece in job.pieces {
    if not plan[id].is_joint { continue }
    joints_below = piece.inputs.filter(input => plan[input].is_joint)
    if joints_below.max_by(input => subtrees[input].work) is some(heaviest) {
      plan[id].owner = plan[heaviest].owner
    } else {
      // A tie goes to the owner of an input.
      candidates = piece.inputs.map(input => plan[input].owner) + job.station_ids()
      owner = candidates.min_by(each => lowest_joints[each]) else panic("a job has workstations")
      lowest_joints[owner] += 1
      plan[id].owner = owner
    }
  }
}

fn find_branches(edit plan: Plan, job: Job) {
  for id: PieceId, piece in reverse job.pieces {
    for input in piece.inputs {
      has_same_owner = plan[input].owner == plan[id].owner
      plan[input].branch = if has_same_owner { plan[id].branch } else { Branch { top: input } }
    }
  }
}
