// Puts events into words, for --trace.
import ./event { Event, Fact }
import ./job { Job }
import ./protocol { Message, Ticket }

// Returns none for an event that's only for the report.
pub fn line(job: Job, event: Event) -> Text? {
  words = try describe(job, event.fact)
  "{"{event.at}".pad_start(6)}  {event.station.name} {words}"
}

fn describe(job: Job, fact: Fact) -> Text? {
  match fact {
    :reserved(ticket, size) => "reserves {size} for {label(job, ticket)}"
    :refused(ticket, size, room) => "refuses {size} for {label(job, ticket)}, with room for {room}"
    :lapsed(ticket) => "lets its reservation for {label(job, ticket)} lapse"
    :computed(ticket, _, since) => "finishes its rows of {label(job, ticket)}, begun at {since}"
    :took_on(piece) => "takes on {piece.name}"
    :dropped(piece) => "drops {piece.name}"
    :ready(piece) => "is ready for {piece.name}"
    :short_of_room(piece) => "waits for room for {piece.name}"
    :set_aside(piece) => "sets {piece.name} aside, until more workstations are in touch"
    :recruiting(ticket, shares) => {
      ranges = shares.map(share => "{share.helper.name} {share.first + 1}-{share.end}")
      "recruits for {label(job, ticket)}: {ranges.join(", ")}"
    }
    :started(ticket) => "starts {label(job, ticket)}"
    :abandoned(ticket, setback, culprit) => {
      reason = match setback {
        :refused => "{culprit.name} refused"
        :unanswered => "{culprit.name} didn't answer"
        :silent | :forgotten => "{culprit.name} is silent or has lost its rows"
        :unneeded => "it's no longer needed"
      }

      "releases everyone from {label(job, ticket)}: {reason}"
    }
    :solved(ticket, _) => "solves {ticket.piece.name}"
    :received(piece, from) => "receives {piece.name} from {from.name}"
    :spilled(piece) => "spills {piece.name} to disk"
    :lost_touch(peer) => "presumes that {peer.name} is down"
    :back_in_touch(peer) => "hears from {peer.name} again"
    :crashed => "crashes"
    :restarted => "restarts"
    :message_lost(message, to) => "loses a message to {to.name}: {quote(job, message)}"
    :took_branch(_) | :dropped_branch(_) => none
    :room_changed(_) | :activity_changed(_) | :kept_in_memory(_) | :freed(_) => none
  }
}

fn quote(job: Job, message: Message) -> Text {
  match message {
    :reserve(ticket, _) => "reserve {label(job, ticket)}"
    :start(ticket, _) => "start {label(job, ticket)}"
    :release(ticket) => "release {label(job, ticket)}"
    :reply(ticket, reply) => "{reply.name} {label(job, ticket)}"
    :report(report) => "room {report.room}"
    :want(piece) => "want {piece.name}"
    :summary(piece) => "summary {piece.name}"
  }
}

fn label(job: Job, ticket: Ticket) -> Text { "{ticket.piece.name}@{ticket.opened}" }
