// The rules for a workstation as a helper. It reserves memory for owners, itself included, and
// computes their rows, one share at a time.
import ./job { Amount }
import ./memory { Memory }
import ./protocol { Tick, Ticket }
import ./turn { Turn }

type Stage = reserved | started | done
data Lease { expires: Tick, stage: Stage }
data Chore { ticket: Ticket, queued: Tick, duration: Int }

pub type Helper {
  // There's one for each reservation in memory.
  leases: Map<Ticket, Lease> = Map(),
  // The first has had the processor since `since`.
  chores: List<Chore> = [],
  since: Tick = 0,
  // Attempts that were refused or released, and when to forget them. A late request can't reopen
  // one.
  closed: Map<Ticket, Tick> = Map(),
}

pub fn Helper.new() -> Helper { Helper {} }

// A helper never makes an owner wait for room. It grants the request at once, or refuses it.
pub fn Helper.reserve(
  edit self,
  edit turn: Turn,
  edit memory: Memory,
  ticket: Ticket,
  rows: Amount,
) {
  if @closed.has(ticket) { return turn.send(ticket.owner, :reply(ticket, :refused)) }
  if not @leases.has(ticket) {
    size = rows * turn.piece(ticket.piece).row_memory
    if not memory.reserve(ticket, size) {
      turn.note(:refused(ticket, size, memory.room()))
      @closed[ticket] = expiry(turn)
      return turn.send(ticket.owner, :reply(ticket, :refused))
    }

    turn.note(:reserved(ticket, size))
    @leases[ticket] = Lease { expires: expiry(turn), stage: :reserved }
  }

  turn.send(ticket.owner, :reply(ticket, :granted))
}

pub fn Helper.start(edit self, edit turn: Turn, ticket: Ticket, work: Int) {
  edit lease = @leases.get(ticket) else return turn.send(ticket.owner, :reply(ticket, :forgotten))
  lease.expires = expiry(turn)
  match lease.stage {
    :reserved => {
      lease.stage = :started
      if @chores.is_empty() { @since = turn.now }
      speed = turn.setup.job.workstations[turn.me].speed
      @chores.push(Chore { ticket, queued: turn.now, duration: work.ceil_div(speed) })
    }
    :started => {}
    :done => turn.send(ticket.owner, :reply(ticket, :done))
  }
}

pub fn Helper.release(edit self, turn: Turn, edit memory: Memory, ticket: Ticket) {
  if @chores.first()?.ticket == ticket { @since = turn.now }
  @chores.retain(chore => chore.ticket != ticket)
  @leases.swap_remove(ticket)
  @closed[ticket] = expiry(turn)
  memory.release(ticket)
}

pub fn Helper.busy_until(self) -> Tick? { @since + (try @chores.first()).duration }

// The finished rows stay in memory until the owner has them, and releases them.
pub fn Helper.finish_if_due(edit self, edit turn: Turn) {
  if @busy_until() is some(end) and end <= turn.now {
    Chore { ticket, queued, .. } = @chores.remove(0)
    @leases[ticket].stage = :done
    turn.note(:computed(ticket, queued, @since))
    turn.send(ticket.owner, :reply(ticket, :done))
    @since = turn.now
  }
}

// Reminds owners of their reservations, in case a release was lost, and frees those of any owner
// that has gone quiet.
pub fn Helper.review(edit self, edit turn: Turn, edit memory: Memory) {
  @closed.retain((_, until) => until > turn.now)
  for ticket, lease in copy @leases {
    if turn.now < lease.expires {
      turn.send(ticket.owner, :reply(ticket, if lease.stage == :done { :done } else { :granted }))
    } else {
      turn.note(:lapsed(ticket))
      @release(turn, edit memory, ticket)
    }
  }
}

fn expiry(turn: Turn) -> Tick { turn.now + turn.setup.tuning.silence() }
