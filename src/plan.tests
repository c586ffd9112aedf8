import random
import ./samples

test "the frame has a subtree for each workstation, and three joints" {
  job = samples.frame()
  plan = place(job)
  owned =
    job.station_ids().map(id => plan.items.count(each => each.owner == id and not each.is_joint))
  expect owned == [3, 3, 3, 3]

  var joints = List<Text>()
  for id: PieceId, piece in job.pieces {
    if plan[id].is_joint {
      joints.push("{piece.name}:{job.workstations[plan[id].owner].name}")
    }
  }

  expect joints.join(" ") == "left:ash right:birch frame:birch"
}

test "a subtree has one owner, who has the memory for each of its pieces" (seed: u32) {
  var rng = random.new(seed)
  stations = rng.between(1, 4)
  job = samples.random_job(edit rng, stations, stations)
  plan = place(job)
  expect plan[job.root()].is_joint
  for id: PieceId, piece in job.pieces {
    if plan[id].is_joint { continue }
    expect piece.inputs.all(input => plan[input] == plan[id])
    expect piece.rows * piece.row_memory <= job.workstations[plan[id].owner].memory
  }
}

test "a piece is in its parent's branch just if they have the same owner" (seed: u32) {
  var rng = random.new(seed)
  job = samples.random_run(edit rng).0.job
  plan = place(job)
  for id: PieceId, piece in job.pieces {
    if piece.parent is some(parent) and plan[parent].owner == plan[id].owner {
      expect plan[id].branch == plan[parent].branch
    } else {
      expect plan[id].branch.top == id
    }
  }
}
