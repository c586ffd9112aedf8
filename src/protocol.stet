// What workstations say to each other.
import ./job { Amount, PieceId, StationId }

pub type Tick = Int

// Names one attempt at a piece. An owner never opens two for a piece in the same tick, even across
// a crash, so a late message can't be mistaken for one about a newer attempt.
pub data Ticket { owner: StationId, piece: PieceId, opened: Tick }

// Any message may be lost, overtaken or repeated.
pub type Message =
  // From an owner to a helper. `start` is repeated each round, which renews the reservation.
  | reserve(Ticket, rows: Amount)
  | start(Ticket, work: Int)
  | release(Ticket)
  // From a helper to an owner.
  | reply(Ticket, Reply)
  // From everyone to everyone, each round.
  | report(MemoryReport)
  // Between the owner of a piece and the owner of one of its inputs.
  | want(PieceId)
  | summary(PieceId)

// `forgotten` answers a `start` whose reservation has lapsed, or was lost in a crash.
pub type Reply = granted | refused | done | forgotten

// A starved workstation has a piece that wouldn't fit even if every reservation ended, and so asks
// everyone to spill their summaries.
pub data MemoryReport { sent: Tick, room: Int, reserved: Int = 0, is_starved: Bool = false }

pub data Envelope { from: StationId, to: StationId, message: Message }
