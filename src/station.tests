import ./drafts { job_of, piece }
import ./job { Amount }
import ./samples { ash, birch }
import ./setup { Setup }

// Runs a lone workstation on two leaves and a root, and returns when it finished, and its peak.
fn solve_alone(memory: Amount) -> (Tick, Int) {
  setup = Setup(
    job_of(
      [drafts.station("ash", memory)],
      [
        piece("a", 10, 7, row_memory: 4, summary: 15),
        piece("b", 10, 7, row_memory: 4, summary: 15),
        piece("top", 20, 7, ["a", "b"], row_memory: 4, summary: 15),
      ],
    )
  )

  var turn = Turn { setup, me: ash, now: 0 }
  var station = Station(edit turn, Set(), 1)
  while not station.agenda.on_disk.has(setup.job.root()) {
    turn.now = station.alarm()
    station.wake(edit turn)
  }

  expect turn.outbox.is_empty() and station.memory.room() == memory
  (turn.now, station.memory.peak)
}

test "the peak counts the summaries that wait beside a calculation" {
  expect solve_alone(110) == (21, 80 + 15 + 15)
}

test "summaries in the way are spilled in the next round, and take time to read back" {
  expect solve_alone(109) == (20 + 7 + 15 + 15, 80)
}

test "a piece that's dropped and asked for again in one tick gets a new ticket" {
  setup = Setup(samples.frame())
  var turn = Turn { setup, me: ash, now: 0 }
  var station = Station(edit turn, Set(), 1)

  // Ash hears nobody, and so takes on the whole frame. It begins its second piece at 210.
  while turn.now < 210 {
    turn.now = station.alarm()
    station.wake(edit turn)
  }

  station.receive(edit turn, birch, :report(MemoryReport { sent: 209, room: 900 }))
  station.wake(edit turn)
  station.receive(edit turn, birch, :want(setup.plan[PieceId(1)].branch.top))
  turn.now = station.alarm()
  station.wake(edit turn)
  opened = turn.events.filter_map(event => {
    if event.fact is :recruiting(ticket, _) { ticket.opened } else { none }
  })

  expect opened == [180, 210, 211]
}

test "a reply to an old attempt doesn't disturb the new one, and an old grant is released" {
  setup = Setup(samples.frame())
  root = setup.job.root()
  var turn = Turn { setup, me: birch, now: 50 }
  var station = Station(edit turn, Set.of(turn.piece(root).inputs), 1)
  station.wake(edit turn)
  expect station.memory.reserved > 0

  turn = Turn { setup, me: birch, now: 51 }
  earlier = Ticket { owner: birch, piece: root, opened: 40 }
  station.receive(edit turn, ash, :reply(earlier, :refused))
  station.receive(edit turn, ash, :reply(earlier, :granted))
  expect turn.events.is_empty() and turn.outbox.map(sent => sent.message) == [:release(earlier)]
}

test "a summary that arrives while its piece is being calculated frees the team" {
  setup = Setup(samples.frame())
  root = setup.job.root()
  var turn = Turn { setup, me: birch, now: 50 }
  var station = Station(edit turn, Set.of(turn.piece(root).inputs), 1)
  station.wake(edit turn)
  station.receive(edit turn, ash, :summary(root))
  expect station.calculations.is_empty() and station.memory.reserved == 0
  expect turn.outbox.count(sent => sent.message is :release(_)) == 3
}
