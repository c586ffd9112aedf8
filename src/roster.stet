// Decides which workstations a shared piece may use. It goes by their whole memory and never by
// their room, so it makes no difference how busy anyone is.
import ./job { Job, Piece, StationId }

// The avoided workstations are in the order that they're called on.
pub type Roster { others: List<StationId>, avoided: List<StationId> }
  claim every id in @others { not @avoided.has(id) }

pub fn Roster.new(job: Job, avoided: Set<StationId>) -> Roster {
  claim every id in job.station_ids() {
    result.is_avoided(id) == avoided.has(id) and result.others.has(id) != avoided.has(id)
  }

  ids = job.station_ids()
  Roster {
    others: ids.filter(id => not avoided.has(id)),
    avoided: ids.filter(id => avoided.has(id)).sorted_by(id => -job.workstations[id].memory),
  }
}

pub fn Roster.is_avoided(self, id: StationId) -> Bool { @avoided.has(id) }

// Returns everyone but the avoided workstations that the piece can do without, in the job's order.
// Silent ones are listed too, but aren't counted on.
pub fn Roster.for_piece(self, job: Job, piece: Piece, silent: Set<StationId>) -> List<StationId> {
  claim every id in @others { result.has(id) }
  claim if @can_spare_avoided(job, piece, silent) {
    every id in result { not @is_avoided(id) }
  }

  // Avoiding workstations never leaves a piece without the memory that it needs.
  claim if capacity(job, piece, silent, @others + @avoided) >= piece.rows {
    capacity(job, piece, silent, result) >= piece.rows
  }

  if @avoided.is_empty() { return @others }
  var usable = @others, rows = @others.sum(id => rows_held(job, piece, silent, id))
  for id in @avoided {
    if rows >= piece.rows { break }
    usable.push(id)
    rows += rows_held(job, piece, silent, id)
  }

  usable.sorted()
}

// How many of the piece's rows a workstation could be counted on for, if it were empty.
fn rows_held(job: Job, piece: Piece, silent: Set<StationId>, id: StationId) -> Int {
  if silent.has(id) { 0 } else { job.workstations[id].memory / piece.row_memory }
}

// Whether those that are in touch and aren't avoided could hold the piece, if they were empty.
pub spec fn Roster.can_spare_avoided(self, job: Job, piece: Piece, silent: Set<StationId>) -> Bool {
  capacity(job, piece, silent, @others) >= piece.rows
}

// How many of the piece's rows they couldn't hold.
pub spec fn Roster.shortfall(self, job: Job, piece: Piece, silent: Set<StationId>) -> Int {
  max(piece.rows - capacity(job, piece, silent, @others), 0)
}

spec fn capacity(job: Job, piece: Piece, silent: Set<StationId>, ids: [StationId]) -> Int {
  ids.sum(id => {
    if job.workstations.get(Int(id)) is some(workstation) and not silent.has(id) {
      workstation.memory / piece.row_memory
    } else {
      0
    }
  })
}
