// What workstations say to each other.
import ./job { PieceId, StationId }

pub type Tick = Int

// Names one attempt at a piece. An owner never opens two for a piece in the same tick, even across
// a crash, so a late message can't be mistaken for one about a newer attempt.
pub data Ticket { owner: StationId, piece: PieceId, opened: Tick }
