// Decides which workstations a shared piece may use, and for how many rows. It goes by their whole
// memory and never by their room, so it makes no difference how busy anyone is.
import ./job { Job, Piece, StationId }
import ./team { RowCount }

// A workstation that a piece may use. Only an avoided one has a limit on its rows.
pub data Seat { station: StationId, limit: RowCount? = none }

// How many of the piece's rows may go in that much of the workstation's memory.
pub fn Seat.rows_in(self, memory: Int, piece: Piece) -> Int {
  rows = memory / piece.row_memory
  if @limit is some(limit) { min(rows, limit) } else { rows }
}

// The avoided workstations are in the order that they're called on.
pub type Roster { others: List<StationId>, avoided: List<StationId> }
  claim every id in @others { not @avoided.has(id) }

pub fn Roster.new(job: Job, avoided: Set<StationId>) -> Roster {
  claim every id in job.station_ids() {
    result.is_avoided(id) == avoided.has(id) and result.others.has(id) != avoided.has(id)
  }

  ids = job.station_ids()
  Roster {
    others: ids.filter(id => not avoided.has(id)),
    avoided: ids.filter(id => avoided.has(id)).sorted_by(id => -job.workstations[id].memory),
  }
}

pub fn Roster.is_avoided(self, id: StationId) -> Bool { @avoided.has(id) }

// Returns everyone but the avoided workstations that the piece can do without, in the job's order.
// Each avoided one is limited to the rows that are left over by those before it. Silent ones are
// listed too, but aren't counted on.
pub fn Roster.for_piece(self, job: Job, piece: Piece, silent: Set<StationId>) -> List<Seat> {
  claim every id in @others { result.has(Seat { station: id }) }
  claim every seat in result { @is_avoided(seat.station) == (seat.limit is not none) }
  claim if @can_spare_avoided(job, piece, silent) {
    every seat in result { not @is_avoided(seat.station) }
  }

  // The avoided workstations get no more than the others lack, and all of that if they can hold it.
  claim avoided_rows(result, silent)
    == min(@shortfall(job, piece, silent), capacity(job, piece, silent, @avoided))
  claim every seat in result {
    if seat.limit is some(rows) { rows <= capacity(job, piece, Set(), [seat.station]) }
  }

  var seats = @others.map(id => Seat { station: id })
  if @avoided.is_empty() { return seats }
  others_in_touch = @others.filter(id => not silent.has(id))
  var left_over = piece.rows - job.rows_held(others_in_touch, piece.row_memory)
  for at, id in @avoided {
    invariant left_over + avoided_rows(seats, silent)
      == piece.rows - capacity(job, piece, silent, @others)
    invariant avoided_rows(seats, silent)
      == min(@shortfall(job, piece, silent), capacity(job, piece, silent, @avoided[..at]))

    if left_over <= 0 { break }
    limit = min(left_over, job.rows_held([id], piece.row_memory))
    seats.push(Seat { station: id, limit })
    if not silent.has(id) { left_over -= limit }
  }

  seats.sorted_by(seat => seat.station)
}

// Whether those that are in touch and aren't avoided could hold the piece, if they were empty.
pub spec fn Roster.can_spare_avoided(self, job: Job, piece: Piece, silent: Set<StationId>) -> Bool {
  capacity(job, piece, silent, @others) >= piece.rows
}

// How many of the piece's rows they couldn't hold.
pub spec fn Roster.shortfall(self, job: Job, piece: Piece, silent: Set<StationId>) -> Int {
  max(piece.rows - capacity(job, piece, silent, @others), 0)
}

spec fn avoided_rows(seats: [Seat], silent: Set<StationId>) -> Int {
  seats.sum(seat => if silent.has(seat.station) { 0 } else { seat.limit else 0 })
}

spec fn capacity(job: Job, piece: Piece, silent: Set<StationId>, ids: [StationId]) -> Int {
  ids.sum(id => {
    if job.workstations.get(Int(id)) is some(workstation) and not silent.has(id) {
      workstation.memory / piece.row_memory
    } else {
      0
    }
  })
}
