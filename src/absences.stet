// Finds the ticks in which a piece had to wait because workstations were down or silent.
import ./attendance { Attendance }
import ./event { Room }
import ./job { Piece, PieceId, StationId }
import ./protocol { Tick }
import ./roster { Seat }
import ./setup { Setup }

pub data RoomChange { at: Tick, station: StationId, room: Room }

pub type Absences {
  setup: read Setup,
  attendance: read Attendance,
  // The changes that are still to be played back into `rooms`, in order.
  changes: [RoomChange],
  rooms: SideTable<StationId, Room>,
}

pub fn Absences.new(setup: Setup, attendance: Attendance, changes: [RoomChange]) -> Absences {
  Absences { setup, attendance, changes, rooms: SideTable.filled(setup.job.workstations, Room {}) }
}

// Counts the ticks of `start..end` that go to outages, while a piece waits for room or else for its
// turn. Each call has to ask about later ticks than the last.
pub fn Absences.outage_ticks(
  edit self,
  owner: StationId,
  id: PieceId,
  lacks_room: Bool,
  start: Tick,
  end: Tick,
) -> Int {
  piece = @setup.job.pieces[id]
  var ticks = 0, now = start
  while now < end {
    next = min(@attendance.next_change(owner, now) else end, end)
    silent = @attendance.presumed_down(owner, now)
    seats = @setup.seats(id, owner, silent)
    if @needs_an_absentee(piece, seats, silent, now) {
      ticks += next - now
    } else if lacks_room {
      ticks += @ticks_crowded_out(piece, seats, now, next)
    }

    now = next
  }

  ticks
}

// Whether the piece wouldn't fit in those that are up and in touch, even if they were empty.
fn Absences.needs_an_absentee(
  self,
  piece: Piece,
  seats: [Seat],
  silent: Set<StationId>,
  now: Tick,
) -> Bool {
  present = seats.filter(
    seat => not @attendance.is_down(seat.station, now) and not silent.has(seat.station)
  )
  present.sum(seat => seat.rows_in(@setup.job.workstations[seat.station].memory, piece))
    < piece.rows
}

// Counts the ticks of `start..end` in which the piece only lacks room that crashes have taken.
fn Absences.ticks_crowded_out(
  edit self,
  piece: Piece,
  seats: [Seat],
  start: Tick,
  end: Tick,
) -> Int {
  var ticks = 0, now = start
  while now < end {
    @play_through(now)
    next = min(@changes.first()?.at else end, end)
    if @would_fit_but_for_crashes(piece, seats) { ticks += next - now }
    now = next
  }

  ticks
}

fn Absences.would_fit_but_for_crashes(self, piece: Piece, seats: [Seat]) -> Bool {
  var rows_that_fit = 0, rows_that_would = 0
  for seat in seats {
    room = @rooms[seat.station]
    rows_that_fit += seat.rows_in(room.free, piece)
    rows_that_would += seat.rows_in(room.free + room.lost_to_crashes, piece)
  }

  rows_that_fit < piece.rows <= rows_that_would
}

fn Absences.play_through(edit self, tick: Tick) {
  while @changes.first() is some(change) and change.at <= tick {
    @rooms[change.station] = change.room
    @changes = @changes[1..]
  }
}
