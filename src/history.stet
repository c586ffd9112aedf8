// Records what a run's events say of each piece and workstation, for finding the critical path.
import ./absences { RoomChange }
import ./attendance { Attendance }
import ./cause { Cause, blame }
import ./event { Event, Setback }
import ./job { Job, PieceId, StationId }
import ./plan { Branch }
import ./protocol { Tick, Ticket }
import ./spells { Spells }
import ./team { Share }
import ./timeline { ShareTimes, Timeline }

pub type History {
  job: read Job,
  pub readonly timelines: SideTable<StationId, Map<PieceId, Timeline>>,
  // When each workstation had each branch on its agenda.
  pub readonly agendas: SideTable<StationId, Map<Branch, Spells>>,
  pub readonly attendance: Attendance,
  pub readonly room_changes: List<RoomChange> = [],
  shares: Map<(Ticket, StationId), ShareTimes> = Map(),
}

pub fn History.new(job: Job) -> History {
  History {
    job,
    timelines: SideTable.filled(job.workstations, Map<PieceId, Timeline>()),
    agendas: SideTable.filled(job.workstations, Map<Branch, Spells>()),
    attendance: Attendance(job),
  }
}

pub fn History.record(edit self, event: Event) {
  Event { at, station, fact } = event
  edit timelines = @timelines[station]
  edit agenda = @agendas[station]
  match fact {
    :took_on(branches) => for branch in branches {
      agenda.get_or_insert(branch, Spells()).begin(at)
    }
    :dropped(branches) => for branch in branches { agenda[branch].end(at) }
    :short_of_room(piece) => timelines.get_or_insert(piece, Timeline()).wait(at, :awaiting_room)
    :set_aside(piece) => timelines[piece].wait(at, :awaiting_turn)
    :recruiting(ticket, team) => timelines.get_or_insert(ticket.piece, Timeline()).recruit(at, team)
    :started(ticket) => timelines[ticket.piece].start(id => @attendance.last_restart(id, at))
    :abandoned(ticket, setback, culprit) => {
      cause = cause_of_failure(@attendance, setback, culprit, ticket.opened, at)
      timelines[ticket.piece].wait(ticket.opened, :spent_on(cause))
    }
    :computed(ticket, queued, began) => {
      @shares[(ticket, station)] = ShareTimes { queued, began, ended: at }
    }
    :solved(ticket, helper) => {
      edit timeline = timelines[ticket.piece]
      computing = ticks_to_compute(@job, ticket.piece, timeline.share_of(helper))
      timeline.solve(at, helper, @shares[(ticket, helper)], computing)
    }
    :received(piece, from) => timelines.get_or_insert(piece, Timeline()).receive(at, from)
    :restarted | :lost_touch(_) | :back_in_touch(_) => @attendance.record(event)
    :crashed => {
      @attendance.record(event)
      for piece in timelines.keys() { timelines[piece].interrupt() }
      for branch in agenda.keys() { agenda[branch].end(at) }
    }
    :room_changed(room) => @room_changes.push(RoomChange { at, station, room })
    else => {}
  }
}

// A crash in the tick that an attempt opens comes before it.
fn cause_of_failure(
  attendance: Attendance,
  setback: Setback,
  culprit: StationId,
  opened: Tick,
  abandoned: Tick,
) -> Cause {
  has_crashed = attendance.last_crash(culprit, abandoned) is some(at) and at > opened
  has_restarted = attendance.last_restart(culprit, abandoned) is some(at) and at > opened
  blame(setback, has_restarted or attendance.is_down(culprit, abandoned), has_crashed)
}

// How long the share would take with nothing to read back.
fn ticks_to_compute(job: Job, id: PieceId, share: Share) -> Int {
  piece = job.pieces[id]
  share.part_of(piece.work, piece.rows).ceil_div(job.workstations[share.helper].speed)
}
