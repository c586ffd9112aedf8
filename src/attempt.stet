// One attempt by an owner to get a piece calculated. It asks the whole team for memory, and then
// either starts all the helpers or releases them all. It never holds on while it waits for room, so
// two owners can't deadlock.
import ./event { Setback }
import ./job { PieceId, StationId }
import ./protocol { Envelope, Reply, Tick, Ticket }
import ./team { Share }
import ./turn { Turn }

pub type Attempt {
  pub readonly ticket: Ticket,
  shares: List<Share>,
  work: Int,
  // When it gives up on helpers that haven't answered.
  deadline: Tick,
  granted: Set<StationId> = Set(),
  done: Set<StationId> = Set(),
}
  claim every method {
    @ticket == old @ticket and @shares == old @shares and @work == old @work
  }

pub type Progress = under_way | finished | abandoned

pub fn Attempt.open(
  edit turn: Turn,
  piece: PieceId,
  take shares: List<Share>,
  work: Int,
  deadline: Tick,
) -> Attempt {
  claim result.granted.is_empty() and result.done.is_empty()
  claim result.shares == old shares and result.work == work and result.ticket.piece == piece
  claim every share in result.shares { result.asks_for_room(turn.outbox, share) }

  ticket = Ticket { owner: turn.me, piece, opened: turn.now }
  attempt = Attempt { ticket, shares, work, deadline }
  turn.note(:recruiting(ticket, attempt.shares))
  attempt.prompt(edit turn)
  attempt
}

pub fn Attempt.hear(edit self, edit turn: Turn, helper: StationId, reply: Reply) -> Progress {
  claim every id in @granted {
    (old @granted).has(id) or (id == helper and reply == :granted)
  }

  claim every id: StationId {
    @done.has(id) == ((old @done).has(id) or (id == helper and reply == :done))
  }

  claim if result == :finished { @is_done() }
  claim if reply == :done {
    (result == :finished) == @is_done() and releases(turn.outbox, helper, @ticket)
  }

  claim if reply == :refused and not (old @done).has(helper) { result == :abandoned }
  claim if reply == :forgotten and not (old @done).has(helper) { result == :abandoned }
  claim if result == :abandoned { @is_released(turn.outbox) }

  if @done.has(helper) and reply != :done { return :under_way }
  match reply {
    :granted => if not @granted.has(helper) {
      @granted.add(helper)
      if @is_running() {
        turn.note(:started(@ticket))
        @prompt(edit turn)
      }
    }
    :done => {
      @done.add(helper)
      turn.send(helper, :release(@ticket))
    }
    :refused => return @abandon(edit turn, :refused, helper)
    :forgotten => return @abandon(edit turn, :forgotten, helper)
  }

  if @shares.all(share => @done.has(share.helper)) { :finished } else { :under_way }
}

// Called once a round, to repeat what may have been lost, or else give up.
pub fn Attempt.chase(self, edit turn: Turn, silent: Set<StationId>) -> Progress {
  claim result != :finished
  claim if not @is_running() and old turn.now >= @deadline { result == :abandoned }
  claim if result == :abandoned { @is_released(turn.outbox) }

  is_overdue = turn.now >= @deadline
  if is_overdue and @shares.first_where(each => not @granted.has(each.helper)) is some(share) {
    return @abandon(edit turn, :unanswered, share.helper)
  }

  lost = @shares.first_where(each => silent.has(each.helper) and not @done.has(each.helper))
  if lost is some(share) { return @abandon(edit turn, :silent, share.helper) }
  @prompt(edit turn)
  :under_way
}

// Those who haven't answered are released too, since a grant may be on its way, or lost.
pub fn Attempt.abandon(self, edit turn: Turn, setback: Setback, culprit: StationId) -> Progress {
  claim result == :abandoned and @is_released(turn.outbox)

  turn.note(:abandoned(@ticket, setback, culprit))
  for share in @shares { turn.send(share.helper, :release(@ticket)) }

  :abandoned
}

fn Attempt.is_running(self) -> Bool { @shares.all(share => @granted.has(share.helper)) }

// Sends each helper the request that it has yet to answer.
fn Attempt.prompt(self, edit turn: Turn) {
  claim before Turn.send(_, _, message) {
    if message is :start(_, _) {
      every share in @shares { @granted.has(share.helper) }
    }
  }

  // A helper is asked for its own rows, and for their part of the work, rounded up.
  spec all_rows = (old turn).piece(@ticket.piece).rows
  claim before Turn.send(_, to, message) {
    any share in @shares {
      share.helper == to and match message {
        :reserve(ticket, rows) => ticket == @ticket and rows == share.end - share.first
        :start(ticket, work) => ticket == @ticket
          and (work - 1) * all_rows < @work * (share.end - share.first) <= work * all_rows
        else => false
      }
    }
  }

  // Nobody is left out, either of the requests for room or of the start.
  claim every share in @shares {
    @granted.has(share.helper) or @asks_for_room(turn.outbox, share)
  }

  claim if (every share in @shares { @granted.has(share.helper) }) {
    every share in @shares {
      @done.has(share.helper)
        or any sent in turn.outbox { sent.to == share.helper and sent.message is :start(_, _) }
    }
  }

  is_running = @is_running()
  for share in @shares {
    if not @granted.has(share.helper) {
      turn.send(share.helper, :reserve(@ticket, share.rows()))
    } else if is_running and not @done.has(share.helper) {
      work = share.part_of(@work, turn.piece(@ticket.piece).rows)
      turn.send(share.helper, :start(@ticket, work))
    }
  }
}

pub spec fn Attempt.is_done(self) -> Bool {
  every share in @shares { @done.has(share.helper) }
}

pub spec fn Attempt.is_released(self, outbox: [Envelope]) -> Bool {
  every share in @shares { releases(outbox, share.helper, @ticket) }
}

spec fn Attempt.asks_for_room(self, outbox: [Envelope], share: Share) -> Bool {
  any sent in outbox {
    sent.to == share.helper
      and sent.message is :reserve(ticket, rows)
      and ticket == @ticket
      and rows == share.end - share.first
  }
}

spec fn releases(outbox: [Envelope], helper: StationId, ticket: Ticket) -> Bool {
  any sent in outbox { sent.to == helper and sent.message == :release(ticket) }
}
