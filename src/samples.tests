// Jobs that several modules' tests use.
import random
import ./job { Draft, DraftPiece, Job, StationId, Workstation }

pub const frame_json: Str = embed "../examples/frame.json"

pub const ash = StationId(0)
pub const birch = StationId(1)
pub const cedar = StationId(2)
pub const elm = StationId(3)

pub fn frame() -> Job { Job.parse(frame_json) }

// A tree of any shape on uneven workstations. Some pieces need all the memory that the first
// `survivors` have between them, and some summaries are too large for any one of them.
pub fn random_job(edit rng: random.Rng, stations: Size, survivors: Size) -> Job {
  workstations = List.filled_by(stations, at => {
    Workstation { name: "w{at}", memory: rng.between(10, 200), speed: rng.between(1, 4) }
  })

  var pieces = List<DraftPiece>()
  for at in 0..rng.between(1, 24) {
    row_memory = rng.between(1, 10)
    most_rows = workstations[..survivors].sum(each => each.memory / row_memory)
    rows = match rng.below(6) {
      0 => most_rows
      1 => rng.between(1, most_rows)
      else => rng.between(1, most_rows.ceil_div(survivors * 2))
    }

    if at > 0 { pieces[rng.below(at)].inputs.push("p{at}") }
    (work, summary) = (rng.between(1, 150), rng.between(1, 120))
    pieces.push(DraftPiece { name: "p{at}", rows, row_memory, work, summary })
  }

  Job(Draft { workstations, pieces })
}
