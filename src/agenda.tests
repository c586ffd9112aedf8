import ./protocol { Envelope, MemoryReport }
import ./samples { ash, birch, cedar }
import ./setup { Setup }

// Ash owns the left joint and its leg, and cedar owns its beam.
const foot = PieceId(0)
const post = PieceId(1)
const leg = PieceId(2)
const beam = PieceId(5)
const left = PieceId(6)

// Birch has just asked ash for the left joint.
fn with_request(on_disk: [PieceId], scene: fn(edit Agenda, edit Turn, edit Peers)) {
  setup = Setup(samples.frame())
  var turn = Turn { setup, me: ash, now: 0 }, peers = Peers(turn)
  var agenda = Agenda(edit turn, peers, Set.of(on_disk))
  agenda.answer(edit turn, peers, birch, left)
  scene(edit agenda, edit turn, edit peers)
}

test "a piece is ready once all its inputs are saved, and its summary goes to whoever asked" {
  with_request([], (agenda, turn, peers) => {
    for piece in [foot, post, leg] {
      expect agenda.first_ready(false) == piece
      agenda.save(edit turn, peers, piece)
    }

    expect agenda.first_ready(false) is none and agenda.first_ready(true) is none
    agenda.save(edit turn, peers, beam)
    expect agenda.first_ready(true) == left
    agenda.save(edit turn, peers, left)
    expect turn.outbox.last() == Envelope { from: ash, to: birch, message: :summary(left) }
  })
}

test "an input is asked for until it comes" {
  with_request([], (agenda, turn, peers) => {
    agenda.remind(edit turn, peers)
    agenda.save(edit turn, peers, beam)
    agenda.remind(edit turn, peers)
    expect turn.outbox == List.filled(2, Envelope { from: ash, to: cedar, message: :want(beam) })
  })
}

test "what's on disk isn't solved or asked for again" {
  with_request([leg, beam], (agenda, turn, _) => {
    expect agenda.first_ready(false) is none and agenda.first_ready(true) == left
    expect turn.outbox.is_empty()
  })
}

test "a silent owner's pieces are taken on, and dropped when it returns" {
  with_request([leg], (agenda, turn, peers) => {
    turn.now = 1000
    expect peers.review(edit turn)
    agenda.rebuild(edit turn, peers)
    expect agenda.first_ready(false) == turn.piece(beam).inputs[0]

    for id in turn.setup.job.station_ids() {
      peers.hear(1000, id, MemoryReport { sent: 999, room: 1 })
    }

    expect peers.review(edit turn)
    agenda.rebuild(edit turn, peers)
    expect agenda.first_ready(false) is none and agenda.has_use_for(turn, beam)
  })
}
