import ./protocol { MemoryReport }
import ./samples { ash, birch }
import ./setup { Setup }

// Birch has the root ready, whose 400 rows only fit if ash takes some.
fn with_root(scene: fn(edit Calculation, edit Turn, edit Peers)) {
  setup = Setup(samples.frame())
  root = setup.job.root()
  var turn = Turn { setup, me: birch, now: 0 }, peers = Peers(turn)
  var calculation = Calculation(turn, root, Set.of(turn.piece(root).inputs), 0)
  scene(edit calculation, edit turn, edit peers)
}

test "rows are divided by the reported room, and not by the whole memory" {
  with_root((calculation, turn, peers) => {
    peers.hear(0, ash, MemoryReport { sent: 0, room: 7 * 73 + 6 })
    calculation.advance(edit turn, peers, Memory(900))
    asked = turn.outbox.filter_map(sent => {
      if sent.message is :reserve(_, rows) { "{sent.to}:{rows}" } else { none }
    })

    expect asked.join(" ") == "1:{900 / 7} 2:{800 / 7} 3:{600 / 7} 0:73"
  })
}

test "nobody is asked while the reports show too little room" {
  with_root((calculation, turn, peers) => {
    reserved = each(0, 1200)
    peers.hear(0, ash, MemoryReport { sent: 0, room: 0, reserved })
    calculation.advance(edit turn, peers, Memory(900))
    expect turn.outbox.is_empty()
    expect calculation.is_starved() == (reserved == 0)
  })
}

test "a refusal leads to a pause and a new attempt with a new ticket" (seed: u8) {
  with_root((calculation, turn, peers) => {
    var rng = random.new(seed)
    calculation.advance(edit turn, peers, Memory(900))
    expect not calculation.hear(edit turn, edit rng, ash, :refused)
    until = calculation.paused_until() else panic("it should be paused")

    for now in [until - 1, until] {
      turn.now = now
      calculation.advance(edit turn, peers, Memory(900))
      expect calculation.is_under_way() == (now == until)
    }

    expect calculation.ticket()?.opened == until
  })
}
