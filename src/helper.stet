// The rules for a workstation as a helper. It reserves memory for owners, itself included, and
// computes their rows, one share at a time.
import ./job { Amount }
import ./memory { Memory }
import ./protocol { Envelope, Reply, Tick, Ticket }
import ./turn { Turn }

type Stage = reserved | started | done
data Lease { expires: Tick, stage: Stage }
data Chore { ticket: Ticket, queued: Tick, duration: Int }

pub type Helper {
  // There's one for each reservation in memory.
  leases: Map<Ticket, Lease> = Map(),
  // The first has had the processor since `since`.
  chores: List<Chore> = [],
  since: Tick = 0,
  // Attempts that were refused or released, and when to forget them. A late request can't reopen
  // one.
  closed: Map<Ticket, Tick> = Map(),
}

pub fn Helper.new() -> Helper { Helper {} }

// Every lease has its memory, and no memory is reserved without a lease that will lapse.
pub spec fn Helper.matches(self, memory: Memory) -> Bool {
  every ticket: Ticket { @leases.has(ticket) == memory.reservations.has(ticket) }
}

// A helper never makes an owner wait for room. It grants the request at once, or refuses it.
pub fn Helper.reserve(
  edit self,
  edit turn: Turn,
  edit memory: Memory,
  ticket: Ticket,
  rows: Amount,
) {
  proved require @matches(memory)
  claim @matches(memory) and memory.differs_only_at(ticket, old memory)

  // It answers once, and says `granted` only if it then holds the memory.
  claim answers(old turn.outbox, turn.outbox, ticket, :refused)
    or (answers(old turn.outbox, turn.outbox, ticket, :granted) and memory.reservations.has(ticket))

  // A new request is granted, at the size of its rows, if it fits. Any other changes nothing.
  spec needed = rows * (old turn).piece(ticket.piece).row_memory
  spec is_new = not (old @closed).has(ticket) and not (old memory).reservations.has(ticket)
  claim if is_new and needed <= (old memory).room() {
    answers(old turn.outbox, turn.outbox, ticket, :granted)
      and memory.reservations.get(ticket) == needed
  } else {
    identical(memory, old memory)
  }

  if @closed.has(ticket) { return turn.send(ticket.owner, :reply(ticket, :refused)) }
  if not @leases.has(ticket) {
    size = rows * turn.piece(ticket.piece).row_memory
    if not memory.reserve(ticket, size) {
      turn.note(:refused(ticket, size, memory.room()))
      @closed[ticket] = expiry(turn)
      return turn.send(ticket.owner, :reply(ticket, :refused))
    }

    turn.note(:reserved(ticket, size))
    @leases[ticket] = Lease { expires: expiry(turn), stage: :reserved }
  }

  turn.send(ticket.owner, :reply(ticket, :granted))
}

pub fn Helper.start(edit self, edit turn: Turn, ticket: Ticket, work: Int) {
  // Nothing is computed without a lease, and being told to start never finishes a share.
  claim if not (old @leases).has(ticket) { identical(self, old self) }
  claim before Turn.send(_, _, message) {
    message == :reply(ticket, :forgotten)
      or (message == :reply(ticket, :done) and (old @leases).get(ticket)?.stage == :done)
  }

  claim every each, lease in @leases {
    (lease.stage == :done) == ((old @leases).get(each)?.stage == :done)
  }

  edit lease = @leases.get(ticket) else return turn.send(ticket.owner, :reply(ticket, :forgotten))
  lease.expires = expiry(turn)
  match lease.stage {
    :reserved => {
      lease.stage = :started
      if @chores.is_empty() { @since = turn.now }
      speed = turn.setup.job.workstations[turn.me].speed
      @chores.push(Chore { ticket, queued: turn.now, duration: work.ceil_div(speed) })
    }
    :started => {}
    :done => turn.send(ticket.owner, :reply(ticket, :done))
  }
}

pub fn Helper.release(edit self, edit turn: Turn, edit memory: Memory, ticket: Ticket) {
  proved require @matches(memory)
  claim @matches(memory) and memory.differs_only_at(ticket, old memory)
  claim not memory.reservations.has(ticket) and @closed.has(ticket)
  claim memory.room() == (old memory).room() + ((old memory).reservations.get(ticket) else 0)
  claim every chore in @chores { chore.ticket != ticket }

  if @chores.first()?.ticket == ticket { @since = turn.now }
  @chores.retain(chore => chore.ticket != ticket)
  if @leases.swap_remove(ticket) is not none { turn.note_detail(:freed(:rows(ticket))) }
  @closed[ticket] = expiry(turn)
  memory.release(ticket)
}

pub fn Helper.busy_with(self) -> Ticket? { @chores.first()?.ticket }

pub fn Helper.busy_until(self) -> Tick? { @since + (try @chores.first()).duration }

// The finished rows stay in memory until the owner has them, and releases them.
pub fn Helper.finish_if_due(edit self, edit turn: Turn) {
  claim before Turn.send(_, _, message) {
    (old @chores).first() is some(chore)
      and message == :reply(chore.ticket, :done)
      and old @since + chore.duration <= old turn.now
  }

  if @busy_until() is some(end) and end <= turn.now {
    Chore { ticket, queued, .. } = @chores.remove(0)
    @leases[ticket].stage = :done
    turn.note(:computed(ticket, queued, @since))
    turn.send(ticket.owner, :reply(ticket, :done))
    @since = turn.now
  }
}

// Reminds owners of their reservations, in case a release was lost, and frees those of any owner
// that has gone quiet.
pub fn Helper.review(edit self, edit turn: Turn, edit memory: Memory) {
  proved require @matches(memory)
  claim @matches(memory)

  // Just the reservations whose time is up are freed.
  claim every ticket, lease in old @leases {
    memory.reservations.get(ticket)
      == if turn.now < lease.expires { (old memory).reservations.get(ticket) } else { none }
  }

  claim every ticket, _ in memory.reservations { (old memory).reservations.has(ticket) }

  // A reminder is only sent for memory that's still held.
  claim every at in (old turn.outbox).size..turn.outbox.size {
    turn.outbox[at].message is :reply(ticket, _) and memory.reservations.has(ticket)
  }

  @closed.retain((_, until) => until > turn.now)
  leases = copy @leases
  for ticket, lease in leases {
    invariant @matches(memory) and turn.now == old turn.now
    invariant every each: Ticket {
      memory.reservations.get(each)
        == if (old @leases).get(each) is some(held)
            and (_rest.has(each) or turn.now < held.expires) {
              (old memory).reservations.get(each)
            } else {
              none
            }
    }

    invariant every at in (old turn.outbox).size..turn.outbox.size {
      turn.outbox[at].message is :reply(each, _)
        and memory.reservations.has(each)
        and not _rest.has(each)
    }

    if turn.now < lease.expires {
      turn.send(ticket.owner, :reply(ticket, if lease.stage == :done { :done } else { :granted }))
    } else {
      turn.note(:lapsed(ticket))
      @release(edit turn, edit memory, ticket)
    }
  }
}

fn expiry(turn: Turn) -> Tick { turn.now + turn.setup.tuning.silence() }

// Whether that reply to the ticket's owner is all that has been sent.
spec fn answers(earlier: [Envelope], outbox: [Envelope], ticket: Ticket, reply: Reply) -> Bool {
  outbox.size == earlier.size + 1
    and outbox.last() is some(sent)
    and sent.to == ticket.owner
    and sent.message == :reply(ticket, reply)
}
