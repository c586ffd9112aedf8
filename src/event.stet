// What an observer is told about a run. No workstation's rules depend on these.
import ./job { PieceId, StationId }
import ./protocol { Message, Tick, Ticket }
import ./team { Share }

pub data Event { at: Tick, station: StationId, fact: Fact }

pub type Fact =
  // As a helper.
  | reserved(Ticket, size: Int)
  | refused(Ticket, size: Int, room: Int)
  | lapsed(Ticket)
  | computed(Ticket, queued: Tick, since: Tick)
  // As an owner.
  | took_on(PieceId)
  | dropped(PieceId)
  | ready(PieceId)
  | short_of_room(PieceId)
  | set_aside(PieceId)
  | recruiting(Ticket, List<Share>)
  | started(Ticket)
  | abandoned(Ticket, Setback, culprit: StationId)
  | solved(Ticket, last_helper: StationId)
  | received(PieceId, from: StationId)
  | spilled(PieceId)
  // About other workstations.
  | lost_touch(StationId)
  | back_in_touch(StationId)
  // From the simulation.
  | crashed
  | restarted
  | message_lost(Message, to: StationId)

pub type Setback = refused | unanswered | helper_lost | unneeded
