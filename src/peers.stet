// What one workstation believes about the others. It all comes from their reports, so it's always
// a little out of date, and two workstations may disagree.
import ./job { PieceId, StationId }
import ./protocol { MemoryReport, Tick }
import ./roster { Seat }
import ./turn { Turn }

data Peer { report: MemoryReport, heard: Tick }

pub type Peers {
  all: SideTable<StationId, Peer>,
  // Those that are presumed to be down, and the rest. Only `review` changes them.
  pub readonly silent: Set<StationId> = Set(),
  pub readonly in_touch: List<StationId>,
}

// Until it hears otherwise, a workstation assumes that everyone is up and empty.
pub fn Peers.new(turn: Turn) -> Peers {
  all = SideTable<StationId, Peer>.filled_by(turn.setup.job.workstations, workstation => {
    Peer { report: MemoryReport { sent: 0, room: workstation.memory }, heard: turn.now }
  })

  Peers { all, in_touch: turn.setup.job.station_ids() }
}

pub fn Peers.hear(edit self, now: Tick, from: StationId, report: MemoryReport) {
  edit peer = @all[from]
  peer.heard = now
  if report.sent >= peer.report.sent { peer.report = report }
}

// Decides who is presumed to be down, and returns whether that has changed.
pub fn Peers.review(edit self, edit turn: Turn) -> Bool {
  var has_changed = false
  for id, peer in @all {
    is_silent = id != turn.me and turn.now - peer.heard > turn.setup.tuning.silence()
    if is_silent == @silent.has(id) { continue }
    has_changed = true
    if is_silent {
      @silent.add(id)
      turn.note(:lost_touch(id))
    } else {
      @silent.swap_remove(id)
      turn.note(:back_in_touch(id))
    }
  }

  if has_changed {
    @in_touch = turn.setup.job.station_ids().filter(id => not @silent.has(id))
  }

  has_changed
}

// Who may be asked for a piece's rows.
pub fn Peers.candidates(self, turn: Turn, piece: PieceId) -> List<Seat> {
  var seats = turn.setup.seats(piece, turn.me, @silent)
  seats.retain(seat => not @silent.has(seat.station))
  seats
}

// A piece is stranded if it wouldn't fit in all the workstations that are in touch.
pub fn Peers.is_stranded(self, turn: Turn, id: PieceId) -> Bool {
  piece = turn.piece(id)
  turn.setup.job.rows_held(@in_touch, piece.row_memory) < piece.rows
}

pub fn Peers.report(self, id: StationId) -> MemoryReport { @all[id].report }

// If a silent owner was only cut off, two workstations solve the same piece, which wastes time but
// gives the same summary.
pub fn Peers.owner(self, turn: Turn, piece: PieceId) -> StationId {
  turn.setup.owner(piece, @silent)
}
