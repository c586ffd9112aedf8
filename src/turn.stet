// One workstation's turn to act. It's all that the rules see of the world, and collects what they
// send and note.
import ./event { Detail, Event, Fact }
import ./job { Piece, PieceId, StationId }
import ./protocol { Envelope, Message, Tick }
import ./setup { Setup }

pub data Turn {
  setup: read Setup,
  me: StationId,
  now: Tick,
  detail: Detail = :basic,
  outbox: List<Envelope> = [],
  events: List<Event> = [],
}

pub fn Turn.piece(self, id: PieceId) -> read Piece { @setup.job.pieces[id] }

pub fn Turn.send(edit self, to: StationId, message: Message) {
  @outbox.push(Envelope { from: @me, to, message })
}

pub fn Turn.note(edit self, take fact: Fact) {
  @events.push(Event { at: @now, station: @me, fact })
}

pub fn Turn.note_detail(edit self, take fact: Fact) {
  if @detail == :detailed { @note(fact) }
}
