import ./samples { ash, birch, cedar }
import ./setup { Setup }

test "a report that was overtaken doesn't replace the newer one" {
  setup = Setup(samples.frame())
  var peers = Peers(Turn { setup, me: ash, now: 0 })
  expect peers.report(birch).room == 900
  peers.hear(21, birch, MemoryReport { sent: 20, room: 5 })
  peers.hear(22, birch, MemoryReport { sent: 10, room: 800 })
  expect peers.report(birch).room == 5
}

test "pieces pass on from a silent owner, and go back when it's heard again" {
  setup = Setup(samples.frame())
  root = setup.job.root()
  var turn = Turn { setup, me: ash, now: 0 }, peers = Peers(turn)
  peers.hear(100, cedar, MemoryReport { sent: 99, room: 1 })
  turn.now = 170
  expect not peers.review(edit turn) and peers.owner(turn, root) == birch
  turn.now = 171
  expect peers.review(edit turn) and peers.owner(turn, root) == cedar
  turn.now = 271
  expect peers.review(edit turn) and peers.owner(turn, root) == ash
  expect peers.in_touch == [ash]
  peers.hear(271, birch, MemoryReport { sent: 270, room: 1 })
  expect peers.review(edit turn) and peers.owner(turn, root) == birch
}
