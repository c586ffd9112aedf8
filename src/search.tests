// Finds things in what a run printed, and in its events.
import ./event { Event }
import ./job { PieceId, StationId }

// The lines of one of the paragraphs, without the padding between columns.
pub fn paragraph(printed: Str, number: Int) -> List<Text> {
  text = printed.split_text("\n\n").get(number) else panic("too little was printed")
  text.lines().map(line => line.words().list().join(" "))
}

// The event by which a workstation came to have a summary, if it ever did.
pub fn arrival(events: [Event], station: StationId, piece: PieceId) -> Event? {
  events.first_where(
    event => event.station == station and match event.fact {
      :solved(ticket, _) => ticket.piece == piece
      :received(summary, _) => summary == piece
      else => false
    }
  )
}
