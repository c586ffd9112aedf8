import random
import ./narration { Narrator }
import ./protocol { Envelope, MemoryReport }
import ./samples { ash, birch, cedar }

// Ash owns the left joint and its leg, and cedar owns its beam.
const foot = PieceId(0)
const post = PieceId(1)
const leg = PieceId(2)
const beam = PieceId(5)
const left = PieceId(6)

// Birch has just asked ash for the left joint.
fn with_request(on_disk: [PieceId], scene: fn(edit Agenda, edit Turn, edit Peers)) {
  setup = Setup(samples.frame())
  var turn = Turn { setup, me: ash, now: 0 }, peers = Peers(turn)
  var agenda = Agenda(edit turn, peers, Set.of(on_disk))
  agenda.answer(edit turn, peers, birch, left)
  scene(edit agenda, edit turn, edit peers)
}

test "a piece is ready once all its inputs are saved, and its summary goes to whoever asked" {
  with_request([], (agenda, turn, peers) => {
    for piece in [foot, post, leg] {
      expect agenda.first_ready(turn, peers, false) == piece
      agenda.save(edit turn, peers, piece)
    }

    expect agenda.first_ready(turn, peers, false) is none
      and agenda.first_ready(turn, peers, true) is none
    agenda.save(edit turn, peers, beam)
    expect agenda.first_ready(turn, peers, true) == left
    agenda.save(edit turn, peers, left)
    expect turn.outbox.last() == Envelope { from: ash, to: birch, message: :summary(left) }
  })
}

test "an input is asked for until it comes" {
  with_request([], (agenda, turn, peers) => {
    agenda.remind(edit turn, peers)
    agenda.save(edit turn, peers, beam)
    agenda.remind(edit turn, peers)
    expect turn.outbox == List.filled(2, Envelope { from: ash, to: cedar, message: :want(beam) })
  })
}

test "what's on disk isn't solved or asked for again" {
  with_request([leg, beam], (agenda, turn, peers) => {
    expect agenda.first_ready(turn, peers, false) is none
      and agenda.first_ready(turn, peers, true) == left
    expect turn.outbox.is_empty()
  })
}

test "a silent owner's pieces are taken on, and dropped when it returns" {
  with_request([leg], (agenda, turn, peers) => {
    turn.now = 1000
    expect peers.review(edit turn)
    agenda.rebuild(edit turn, peers)
    expect agenda.first_ready(turn, peers, false) == turn.piece(beam).inputs[0]

    for id in turn.setup.job.station_ids() {
      peers.hear(1000, id, MemoryReport { sent: 999, room: 1 })
    }

    expect peers.review(edit turn)
    agenda.rebuild(edit turn, peers)
    expect agenda.first_ready(turn, peers, false) is none and agenda.has(turn.setup, left)
  })
}

// A slow model of an agenda, which takes on one piece at a time, and starts afresh at each rebuild.
type Model {
  on_disk: Set<PieceId> = Set(),
  pieces: Set<PieceId> = Set(),
  askers: Set<PieceId> = Set(),
  // What the trace should say, and what it has asked for, since it was last compared.
  news: List<Text> = [],
  wants: List<PieceId> = [],
}

fn Model.is_ready(self, turn: Turn, piece: PieceId) -> Bool {
  @pieces.has(piece) and turn.piece(piece).inputs.all(input => @on_disk.has(input))
}

fn Model.obtain(edit self, turn: Turn, peers: Peers, piece: PieceId) {
  if @on_disk.has(piece) or @pieces.has(piece) { return }
  if peers.owner(turn, piece) != turn.me { return @wants.push(piece) }
  @pieces.add(piece)
  @news.push("takes on {turn.piece(piece).name}")
  if @is_ready(turn, piece) { @news.push("is ready for {turn.piece(piece).name}") }
  for input in reverse turn.piece(piece).inputs { @obtain(turn, peers, input) }
}

fn Model.rebuild(edit self, turn: Turn, peers: Peers) {
  former = replace(edit @pieces, Set())
  @askers.retain(piece => peers.owner(turn, piece) == turn.me)
  root = turn.setup.job.root()
  if peers.owner(turn, root) == turn.me { @obtain(turn, peers, root) }
  for piece in @askers.keys() { @obtain(turn, peers, piece) }
  for piece in former {
    if not @pieces.has(piece) { @news.push("drops {turn.piece(piece).name}") }
  }
}

fn Model.answer(edit self, turn: Turn, peers: Peers, piece: PieceId) {
  if @on_disk.has(piece) or peers.owner(turn, piece) != turn.me { return }
  @askers.add(piece)
  @obtain(turn, peers, piece)
}

fn Model.save(edit self, turn: Turn, piece: PieceId) {
  @on_disk.add(piece)
  @pieces.swap_remove(piece)
  @askers.swap_remove(piece)
  if turn.piece(piece).parent is some(parent) and @is_ready(turn, parent) {
    @news.push("is ready for {turn.piece(parent).name}")
  }
}

fn Model.compare(
  edit self,
  edit agenda: Agenda,
  edit narrator: Narrator,
  edit turn: Turn,
  peers: Peers,
) {
  var told = List<Text>()
  for event in replace(edit turn.events, []) {
    narrator.tell(event, line => {
      if event.fact is :lost_touch(_) | :back_in_touch(_) | :received(_, _) { return }
      told.push(line.words().list()[2..].join(" "))
    })
  }

  expect told == replace(edit @news, [])
  sent = replace(edit turn.outbox, [])
  expect sent.filter_map(each => if each.message is :want(piece) { piece } else { none })
    == replace(edit @wants, [])
  for piece, _ in turn.setup.plan { expect agenda.has(turn.setup, piece) == @pieces.has(piece) }
  for is_joint in [true, false] {
    ready = @pieces.keys().filter(piece => {
      @is_ready(turn, piece) and turn.setup.plan[piece].is_joint == is_joint
    })

    expect agenda.first_ready(turn, peers, is_joint)
      == ready.min_by(piece => (peers.is_stranded(turn, piece), piece))
  }
}

test "an agenda and its trace agree with the model, however often pieces change hands" (seed: u32) {
  var rng = random.new(seed)
  stations = rng.between(2, 4)
  setup = Setup(samples.random_job(edit rng, stations, stations))
  job = setup.job

  // Only an input that has another owner than its parent is ever asked for or sent.
  var tradable = List<PieceId>()
  for id: PieceId, piece in job.pieces {
    tradable += piece.inputs.filter(input => setup.plan[input].owner != setup.plan[id].owner)
  }

  var turn = Turn { setup, me: ash, now: 0 }, peers = Peers(turn)
  var agenda = Agenda(edit turn, peers, Set()), narrator = Narrator(setup), model = Model {}
  model.rebuild(turn, peers)
  for _ in 0..60 {
    model.compare(edit agenda, edit narrator, edit turn, peers)
    match rng.below(8) {
      0..=2 => {
        turn.now += 1000
        for id in job.station_ids().filter(_ => rng.chance(0.5)) {
          peers.hear(turn.now, id, MemoryReport { sent: turn.now, room: 0 })
        }

        _ = peers.review(edit turn)
        agenda.rebuild(edit turn, peers)
        model.rebuild(turn, peers)
      }
      3..=4 => if rng.choice(tradable) is some(piece) {
        agenda.answer(edit turn, peers, birch, piece)
        model.answer(turn, peers, piece)
      }
      else => {
        next = if rng.chance(0.2) {
          rng.choice(tradable)
        } else {
          agenda.first_ready(turn, peers, rng.chance(0.3))
        }

        piece = next else continue
        if model.on_disk.has(piece) { continue }
        turn.note(:received(piece, birch))
        agenda.save(edit turn, peers, piece)
        model.save(turn, piece)
      }
    }
  }
}
