// Plays back the crashes and silences of a run, to find when they were why a piece had to wait.
import ./event { Event, Room }
import ./job { Piece, PieceId, StationId }
import ./protocol { Tick }
import ./roster { Seat }
import ./setup { Setup }

pub type Absences {
  setup: read Setup,
  // The crashes, restarts, silences and changes of room that are still to be played back, in order.
  events: [Event],
  down: Set<StationId> = Set(),
  // Whom each workstation presumes to be down.
  silent: SideTable<StationId, Set<StationId>>,
  rooms: SideTable<StationId, Room>,
}

pub fn Absences.new(setup: Setup, events: [Event]) -> Absences {
  Absences {
    setup,
    events,
    silent: SideTable.filled(setup.job.workstations, Set<StationId>()),
    rooms: SideTable.filled(setup.job.workstations, Room {}),
  }
}

// Counts the ticks of `start..end` that go to outages, while a piece waits for room or else for its
// turn. Each call has to ask about later ticks than the last.
pub fn Absences.outage_ticks(
  edit self,
  owner: StationId,
  id: PieceId,
  lacks_room: Bool,
  start: Tick,
  end: Tick,
) -> Int {
  piece = @setup.job.pieces[id]
  var ticks = 0, now = start
  while now < end {
    @play_through(now)
    next = min(@events.first()?.at else end, end)
    usable = @usable(owner, id)
    if @is_stranded(owner, piece, usable)
        or (lacks_room and @would_fit_but_for_crashes(piece, usable)) {
      ticks += next - now
    }

    now = next
  }

  ticks
}

// The workstations that the piece may use, up or not, given whom its owner presumes to be down.
fn Absences.usable(self, owner: StationId, id: PieceId) -> List<Seat> {
  if not @setup.is_shared(id, owner) { return [Seat { station: owner }] }
  @setup.roster.for_piece(@setup.job, @setup.job.pieces[id], @silent[owner])
}

// Whether the piece wouldn't fit in those of them that are up and in touch with its owner.
fn Absences.is_stranded(self, owner: StationId, piece: Piece, usable: [Seat]) -> Bool {
  present =
    usable.filter(seat => not @down.has(seat.station) and not @silent[owner].has(seat.station))
  present.sum(seat => seat.rows_in(@setup.job.workstations[seat.station].memory, piece))
    < piece.rows
}

fn Absences.would_fit_but_for_crashes(self, piece: Piece, usable: [Seat]) -> Bool {
  var rows_that_fit = 0, rows_that_would = 0
  for seat in usable {
    room = @rooms[seat.station]
    rows_that_fit += seat.rows_in(room.free, piece)
    rows_that_would += seat.rows_in(room.free + room.lost_to_crashes, piece)
  }

  rows_that_fit < piece.rows <= rows_that_would
}

fn Absences.play_through(edit self, tick: Tick) {
  while @events.first() is some(event) and event.at <= tick {
    match event.fact {
      :crashed => {
        @down.add(event.station)
        @silent[event.station].clear()
      }
      :restarted => @down.swap_remove(event.station)
      :lost_touch(peer) => @silent[event.station].add(peer)
      :back_in_touch(peer) => @silent[event.station].swap_remove(peer)
      :room_changed(room) => @rooms[event.station] = room
      else => panic("only absences are played back")
    }

    @events = @events[1..]
  }
}
