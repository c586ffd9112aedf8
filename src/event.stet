// What an observer is told about a run. No workstation's rules depend on these.
import ./job { PieceId, StationId }
import ./plan { Branch }
import ./protocol { Message, Tick, Ticket }
import ./team { Share }

pub data Event { at: Tick, station: StationId, fact: Fact }

pub type Fact =
  // As a helper.
  | reserved(Ticket, size: Int)
  | refused(Ticket, size: Int, room: Int)
  | lapsed(Ticket)
  | computed(Ticket, queued: Tick, since: Tick)
  // As an owner.
  | cleared_agenda  // At each start, too. It then takes on what's needed, and drops the rest.
  | took_on(List<Branch>)  // The others lead into the first.
  | dropped(List<Branch>)
  | ready(PieceId)  // A piece on the agenda has got its last input.
  | short_of_room(PieceId)
  | set_aside(PieceId)
  | recruiting(Ticket, List<Share>)
  | started(Ticket)
  | abandoned(Ticket, Setback, culprit: StationId)
  | solved(Ticket, last_helper: StationId)
  | received(PieceId, from: StationId)
  | spilled(PieceId)
  // About other workstations.
  | lost_touch(StationId)
  | back_in_touch(StationId)
  // From the simulation.
  | crashed
  | restarted
  | message_lost(Message, to: StationId)
  | room_changed(Room)  // Only from the run's first crash on.
  // Only in a detailed run.
  | activity_changed(Activity)
  | kept_in_memory(PieceId)
  | freed(Item)  // A crash frees everything, without this.

// A detailed run is the same run, but slower, since its observers are told more.
pub type Detail = basic | detailed

// Something that takes up a workstation's memory.
pub type Item = rows(Ticket) | summary(PieceId)

// What a workstation is really doing. It's waiting if it isn't computing, but holds a reservation
// or has all the inputs of a piece that it has to solve.
pub type Activity = down | computing(Ticket) | waiting | idle

// A workstation's memory as it really stands. All of it is lost while the workstation is down, and
// so is any reservation whose owner has crashed since asking for it.
pub data Room { free: Int = 0, lost_to_crashes: Int = 0 }

// A helper is `silent` if its owner presumes it down, and has `forgotten` its rows if it says so.
pub type Setback = refused | unanswered | silent | forgotten | unneeded
