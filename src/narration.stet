// Puts events into words, for --trace.
import ./event { Event, Fact }
import ./job { Job, PieceId, StationId }
import ./listing { Listing }
import ./protocol { Message, Ticket }
import ./setup { Setup }

pub type Narrator { setup: read Setup, listings: SideTable<StationId, Listing> }

pub fn Narrator.new(setup: Setup) -> Narrator {
  Narrator { setup, listings: SideTable.filled(setup.job.workstations, Listing()) }
}

// Prints the event's lines, which may be none or many. It has to be told every event of the run.
pub fn Narrator.tell(edit self, event: Event, print: fn(Str)) {
  job = @setup.job
  if describe(job, event.fact) is some(words) { print(line(job, event, words)) }

  edit listing = @listings[event.station]
  match event.fact {
    :cleared_agenda => listing.clear()
    :took_on(branches) => for piece in listing.take_on(@setup, branches) {
      print(line(job, event, "takes on {job.pieces[piece].name}"))
      if listing.has_inputs(@setup, piece) { print(line(job, event, readiness(job, piece))) }
    }
    :dropped(_) => for piece in listing.dropped() {
      print(line(job, event, "drops {job.pieces[piece].name}"))
    }
    :solved(ticket, _) => listing.save(ticket.piece)
    :received(piece, _) => listing.save(piece)
    else => {}
  }
}

fn line(job: Job, event: Event, words: Str) -> Text {
  "{"{event.at}".pad_start(6)}  {event.station.name} {words}"
}

// Returns none for a fact that has no line of its own.
fn describe(job: Job, fact: Fact) -> Text? {
  match fact {
    :reserved(ticket, size) => "reserves {size} for {label(job, ticket)}"
    :refused(ticket, size, room) => "refuses {size} for {label(job, ticket)}, with room for {room}"
    :lapsed(ticket) => "lets its reservation for {label(job, ticket)} lapse"
    :computed(ticket, _, since) => "finishes its rows of {label(job, ticket)}, begun at {since}"
    :ready(piece) => readiness(job, piece)
    :short_of_room(piece) => "waits for room for {piece.name}"
    :set_aside(piece) => "sets {piece.name} aside, until more workstations are in touch"
    :recruiting(ticket, shares) => {
      ranges = shares.map(share => "{share.helper.name} {share.first + 1}-{share.end}")
      "recruits for {label(job, ticket)}: {ranges.join(", ")}"
    }
    :started(ticket) => "starts {label(job, ticket)}"
    :abandoned(ticket, setback, culprit) => {
      reason = match setback {
        :refused => "{culprit.name} refused"
        :unanswered => "{culprit.name} didn't answer"
        :silent | :forgotten => "{culprit.name} is silent or has lost its rows"
        :unneeded => "it's no longer needed"
      }

      "releases everyone from {label(job, ticket)}: {reason}"
    }
    :solved(ticket, _) => "solves {ticket.piece.name}"
    :received(piece, from) => "receives {piece.name} from {from.name}"
    :spilled(piece) => "spills {piece.name} to disk"
    :lost_touch(peer) => "presumes that {peer.name} is down"
    :back_in_touch(peer) => "hears from {peer.name} again"
    :crashed => "crashes"
    :restarted => "restarts"
    :message_lost(message, to) => "loses a message to {to.name}: {quote(job, message)}"
    :cleared_agenda | :took_on(_) | :dropped(_) => none
    :room_changed(_) | :activity_changed(_) | :kept_in_memory(_) | :freed(_) => none
  }
}

fn readiness(job: Job, piece: PieceId) -> Text { "is ready for {piece.name}" }

fn quote(job: Job, message: Message) -> Text {
  match message {
    :reserve(ticket, _) => "reserve {label(job, ticket)}"
    :start(ticket, _) => "start {label(job, ticket)}"
    :release(ticket) => "release {label(job, ticket)}"
    :reply(ticket, reply) => "{reply.name} {label(job, ticket)}"
    :report(report) => "room {report.room}"
    :want(piece) => "want {piece.name}"
    :summary(piece) => "summary {piece.name}"
  }
}

fn label(job: Job, ticket: Ticket) -> Text { "{ticket.piece.name}@{ticket.opened}" }
