// A workstation's memory, which holds reservations and the summaries that are waiting to be used.
import ./job { Amount, PieceId }
import ./protocol { Ticket }

pub type Memory {
  pub readonly capacity: Amount,
  pub readonly reservations: Map<Ticket, Amount> = Map(),
  pub readonly summaries: Map<PieceId, Amount> = Map(),
  pub readonly reserved: Int = 0,
  pub readonly in_summaries: Int = 0,
  pub readonly peak: Int = 0,
}
  claim @reserved == @reservations.values().sum()
  claim @in_summaries == @summaries.values().sum()
  claim @reserved + @in_summaries <= @peak <= @capacity
  claim every method { @peak == max(old @peak, @reserved + @in_summaries) }
  claim every method { @capacity == old @capacity }

pub fn Memory.new(capacity: Amount) -> Memory {
  claim result.capacity == capacity and result.peak == 0

  Memory { capacity }
}

pub fn Memory.room(self) -> Int { @capacity - @reserved - @in_summaries }

// Returns false if there isn't room.
pub fn Memory.reserve(edit self, ticket: Ticket, size: Int) -> Bool {
  require size >= 1, not @reservations.has(ticket)
  claim result == (old @reserved + old @in_summaries + size <= @capacity)
  claim if result { @reservations.get(ticket) == size } else { identical(self, old self) }
  claim @differs_only_at(ticket, old self)

  if size > @room() { return false }
  @reservations[ticket] = size
  @reserved += size
  @peak = max(@peak, @reserved + @in_summaries)
  true
}

pub fn Memory.release(edit self, ticket: Ticket) {
  claim not @reservations.has(ticket) and @differs_only_at(ticket, old self)
  claim @reserved == old @reserved - ((old @reservations).get(ticket) else 0)

  if @reservations.swap_remove(ticket) is some(size) { @reserved -= size }
}

// Returns false if there isn't room.
pub fn Memory.keep_summary(edit self, piece: PieceId, size: Amount) -> Bool {
  require not @summaries.has(piece)

  if size > @room() { return false }
  @summaries[piece] = size
  @in_summaries += size
  @peak = max(@peak, @reserved + @in_summaries)
  true
}

// Returns false if it wasn't in memory.
pub fn Memory.drop_summary(edit self, piece: PieceId) -> ignorable Bool {
  size = @summaries.swap_remove(piece) else return false
  @in_summaries -= size
  true
}

// No other reservation has changed, and nor has any summary.
pub spec fn Memory.differs_only_at(self, ticket: Ticket, earlier: Memory) -> Bool {
  identical(@summaries, earlier.summaries) and every other: Ticket {
    other == ticket or @reservations.get(other) == earlier.reservations.get(other)
  }
}
