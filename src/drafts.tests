// Short ways to write a job in a test.
import ./job { Amount, Draft, DraftPiece, Job, Name, Workstation }

pub fn station(name: Name, memory: Amount, speed: Amount = 1) -> Workstation {
  Workstation { name, memory, speed }
}

// Workstations that are all alike, and are named from w0 up.
pub fn alike(count: Size, memory: Amount, speed: Amount = 1) -> List<Workstation> {
  List.filled_by(count, at => station("w{at}", memory, speed))
}

pub fn piece(
  name: Name,
  rows: Amount = 1,
  work: Amount = 1,
  inputs: List<Name> = [],
  row_memory: Amount = 1,
  summary: Amount = 1,
) -> DraftPiece {
  DraftPiece { name, inputs, rows, row_memory, work, summary }
}

pub fn job_of(workstations: List<Workstation>, pieces: List<DraftPiece>) -> Job {
  Job(Draft { workstations, pieces })
}
