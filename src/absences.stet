// Plays back the crashes and silences of a run, to find when a piece had too few workstations left
// to hold it.
import ./event { Event }
import ./job { Job, PieceId, StationId }
import ./protocol { Tick }

pub type Absences {
  job: read Job,
  // The crashes, restarts and silences that are still to be played back, in order.
  events: [Event],
  down: Set<StationId> = Set(),
  // Whom each workstation presumes to be down.
  silent: SideTable<StationId, Set<StationId>>,
}

pub fn Absences.new(job: Job, events: [Event]) -> Absences {
  Absences { job, events, silent: SideTable.filled(job.workstations, Set<StationId>()) }
}

// Counts the ticks of `start..end` in which the piece wouldn't fit in all the workstations that
// were up and in touch with its owner. Each call has to ask about later ticks than the last.
pub fn Absences.ticks_stranded(
  edit self,
  owner: StationId,
  piece: PieceId,
  start: Tick,
  end: Tick,
) -> Int {
  var ticks = 0, now = start
  while now < end {
    @play_through(now)
    next = min(@events.first()?.at else end, end)
    if not @job.fits(piece, id => not @down.has(id) and not @silent[owner].has(id)) {
      ticks += next - now
    }

    now = next
  }

  ticks
}

fn Absences.play_through(edit self, tick: Tick) {
  while @events.first() is some(event) and event.at <= tick {
    match event.fact {
      :crashed => {
        @down.add(event.station)
        @silent[event.station].clear()
      }
      :restarted => @down.swap_remove(event.station)
      :lost_touch(peer) => @silent[event.station].add(peer)
      :back_in_touch(peer) => @silent[event.station].swap_remove(peer)
      else => panic("only absences are played back")
    }

    @events = @events[1..]
  }
}
