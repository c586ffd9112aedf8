import ./job { StationId }

fn ticket(opened: Int) -> Ticket { Ticket { owner: StationId(0), piece: PieceId(0), opened } }

test "reservations and summaries compete for the same room" {
  var memory = Memory(100)
  expect memory.keep_summary(PieceId(1), 30) and memory.reserve(ticket(1), 60)
  expect not memory.reserve(ticket(2), 11) and not memory.keep_summary(PieceId(2), 11)
  memory.drop_summary(PieceId(1))
  expect memory.reserve(ticket(2), 40)
}

test "a repeated release frees nothing more, and the peak is remembered" {
  var memory = Memory(100)
  expect memory.reserve(ticket(1), 60) and memory.reserve(ticket(2), 10)
  memory.release(ticket(1))
  memory.release(ticket(1))
  expect memory.room() == 90 and memory.peak == 70
}
