// The rules for an owner with a ready piece. It waits for room, recruits a team, and backs off and
// tries again until an attempt succeeds.
import random
import ./attempt { Attempt }
import ./job { PieceId, StationId }
import ./memory { Memory }
import ./peers { Peers }
import ./protocol { Envelope, Reply, Tick, Ticket }
import ./team { Offer }
import ./turn { Turn }

// Only an Attempt has reservations, so an owner that's waiting has none.
type Stage = paused(until: Tick) | short_of_room(is_starved: Bool) | trying(Attempt)

pub type Calculation {
  pub readonly piece: PieceId,
  pub readonly is_shared: Bool,
  stage: Stage,
  setbacks: Int = 0,
}

pub fn Calculation.new(turn: Turn, id: PieceId, on_disk: Set<PieceId>, start: Tick) -> Calculation {
  require turn.piece(id).inputs.all(input => on_disk.has(input))

  Calculation { piece: id, is_shared: turn.setup.is_shared(id, turn.me), stage: :paused(start) }
}

pub fn Calculation.is_starved(self) -> Bool { @stage is :short_of_room(true) }

pub fn Calculation.is_under_way(self) -> Bool { @stage is :trying(_) }

pub fn Calculation.has_lacked_helpers(self) -> Bool {
  @is_shared and (@setbacks > 0 or @stage is :short_of_room(_))
}

pub fn Calculation.ticket(self) -> Ticket? {
  if @stage is :trying(attempt) { attempt.ticket } else { none }
}

pub fn Calculation.paused_until(self) -> Tick? {
  if @stage is :paused(until) { until } else { none }
}

// Opens an attempt, if it's time for one and the reports show enough room.
pub fn Calculation.advance(edit self, edit turn: Turn, peers: Peers, memory: Memory) {
  claim if (old self).is_under_way() { identical(self, old self) }

  // The team is chosen for all the piece's rows, by the room in each one's latest report. Only an
  // avoided workstation may count for less.
  spec sizes = (old turn).piece(old @piece)
  spec setup = (old turn).setup
  spec is_shared = setup.is_shared(old @piece, old turn.me)
  claim before team.choose(rows, offers, _) {
    rows == sizes.rows and every offer in offers {
      reported = peers.report(offer.station).room / sizes.row_memory
      offer.room == reported
        or (is_shared and setup.roster.is_avoided(offer.station) and offer.room < reported)
    }
  }

  // Whatever the reports say, no avoided workstation is a candidate if the others have the memory.
  claim before team.choose(_, offers, _) {
    if is_shared and setup.roster.can_spare_avoided(setup.job, sizes, peers.silent) {
      every offer in offers { not setup.roster.is_avoided(offer.station) }
    }
  }

  // If they don't, the avoided ones are offered no more rows between them than the others lack.
  claim before team.choose(_, offers, _) {
    if is_shared {
      offers.sum(offer => if setup.roster.is_avoided(offer.station) { offer.room } else { 0 })
        <= setup.roster.shortfall(setup.job, sizes, peers.silent)
    }
  }

  claim before Attempt.open(_, id, shares, work, _) {
    id == old @piece
      and work >= sizes.work
      and last team.choose returned some(chosen)
      and chosen == shares
  }

  // Once any pause is over, it looks for a team, and recruits the one that it finds.
  spec is_due =
    old @stage is :short_of_room(_) or (old @stage is :paused(until) and until <= old turn.now)
  claim if is_due { team.choose called }
  claim if team.choose returned some(_) { @stage is :trying(_) }

  if @is_under_way() or (@stage is :paused(until) and turn.now < until) { return }
  piece = turn.setup.job.pieces[@piece]
  seats = peers.candidates(turn, @piece)
  offers = seats.map(seat => {
    Offer { station: seat.station, room: seat.rows_in(peers.report(seat.station).room, piece) }
  })

  wanted = piece.rows.ceil_div(turn.setup.tuning.rows_per_helper)
  if team.choose(piece.rows, offers, wanted) is some(shares) {
    work = piece.work + reading_back(turn, @piece, memory)
    deadline = turn.now + turn.setup.tuning.answer_time(@setbacks)
    @stage = :trying(Attempt.open(edit turn, @piece, shares, work, deadline))
    return
  }

  if @stage is not :short_of_room(_) { turn.note(:short_of_room(@piece)) }
  rows_in_prospect = seats.sum(seat => {
    report = peers.report(seat.station)
    seat.rows_in(report.room + report.reserved, piece)
  })

  @stage = :short_of_room(rows_in_prospect < piece.rows)
}

// Takes a reply about the current ticket, and returns whether that has solved the piece.
pub fn Calculation.hear(
  edit self,
  edit turn: Turn,
  edit rng: random.Rng,
  helper: StationId,
  reply: Reply,
) -> Bool {
  claim if result { @stage is :trying(attempt) and attempt.is_done() }
  claim result == (Attempt.hear returned :finished)
  claim Attempt.hear.calls.size == 1
  claim (@stage is :paused(_)) == (Attempt.hear returned :abandoned)
  claim @continues_or_releases(old self, turn.outbox)

  progress = match edit @stage {
    :trying(attempt) => attempt.hear(edit turn, helper, reply)
    else => panic("only an attempt has a ticket")
  }

  if progress == :abandoned { @back_off(turn, edit rng) }
  progress == :finished
}

pub fn Calculation.chase(edit self, edit turn: Turn, edit rng: random.Rng, peers: Peers) {
  claim if old @stage is :trying(_) {
    (@stage is :trying(_)) == (Attempt.chase returned :under_way)
  }

  claim @continues_or_releases(old self, turn.outbox)

  if @stage is :trying(attempt) and attempt.chase(edit turn, peers.silent) == :abandoned {
    @back_off(turn, edit rng)
  }
}

pub fn Calculation.cancel(take self, edit turn: Turn) {
  claim if old @stage is :trying(attempt) { attempt.is_released(turn.outbox) }

  if @stage is :trying(attempt) { _ = attempt.abandon(edit turn, :unneeded, turn.me) }
}

// Owners that refuse each other would do so forever if they retried in step. The pause is random,
// and its range grows until there's time for every workstation to have a try of its own.
fn Calculation.back_off(edit self, turn: Turn, edit rng: random.Rng) {
  @setbacks += 1
  tries = min(@setbacks, turn.setup.job.workstations.size)
  @stage = :paused(turn.now + rng.between(1, tries * turn.setup.tuning.answer_time(0)))
}

// An input that's only on disk costs one unit of work for each unit of its size.
fn reading_back(turn: Turn, piece: PieceId, memory: Memory) -> Int {
  turn.piece(piece).inputs.sum(input => {
    if memory.summaries.has(input) { 0 } else { turn.piece(input).summary }
  })
}

// If there was an attempt, it either goes on, or each of its helpers has been sent a release.
spec fn Calculation.continues_or_releases(self, earlier: Calculation, outbox: [Envelope]) -> Bool {
  :trying(attempt) = earlier.stage else return true
  if @stage is :trying(current) {
    current.ticket == attempt.ticket
  } else {
    attempt.is_released(outbox)
  }
}
