// The pieces that a workstation has to solve, and the summaries that it has.
//
// Work is driven by demand. The root's owner takes on the root, and whoever takes on a piece asks
// for the inputs that aren't on its disk. Recovering from a crash is no different from starting.
import ./job { PieceId, StationId }
import ./peers { Peers }
import ./plan { Branch }
import ./turn { Turn }

// A piece may have thousands of inputs, so they take turns to be asked for again.
const reminders_per_round = 32

// Stranded pieces come last. The rest are in depth-first order, which keeps few summaries waiting.
data Ready { is_stranded: Bool, piece: PieceId }

fn goes_before(a: Ready, b: Ready) -> Bool { (a.is_stranded, a.piece) < (b.is_stranded, b.piece) }

pub type Agenda {
  pub readonly on_disk: Set<PieceId>,
  taken: Set<Branch> = Set(),
  // Each piece that has been taken on, and how many of its inputs aren't on disk.
  missing: Map<PieceId, Int> = Map(),
  // Who last asked for each piece that isn't solved yet. Anyone else will ask again.
  askers: Map<PieceId, StationId> = Map(),
  // These three may still list pieces that have since reached the disk.
  awaited: Deque<PieceId> = Deque(),
  ready_joints: Heap<Ready> = Heap(),
  ready_in_subtrees: Heap<Ready> = Heap(),
}

pub fn Agenda.new(edit turn: Turn, peers: Peers, take on_disk: Set<PieceId>) -> Agenda {
  var agenda = Agenda { on_disk }
  agenda.rebuild(edit turn, peers)
  agenda
}

// Works out what's needed from scratch, for when pieces have changed hands.
pub fn Agenda.rebuild(edit self, edit turn: Turn, peers: Peers) {
  former = replace(edit @missing, Map())
  former_branches = replace(edit @taken, Set())
  @awaited.clear()
  @ready_joints.clear()
  @ready_in_subtrees.clear()
  @askers.retain((piece, _) => peers.owner(turn, piece) == turn.me)

  root = turn.setup.job.root()
  if peers.owner(turn, root) == turn.me { @obtain(edit turn, peers, root) }
  for piece in @askers.keys() { @obtain(edit turn, peers, piece) }
  for piece, _ in former {
    if not @missing.has(piece) { turn.note(:dropped(piece)) }
  }

  for branch in former_branches {
    if not @taken.has(branch) { turn.note(:dropped_branch(branch)) }
  }
}

// A request for someone else's piece is ignored, until the two agree on who is down.
pub fn Agenda.answer(edit self, edit turn: Turn, peers: Peers, asker: StationId, piece: PieceId) {
  if @on_disk.has(piece) {
    turn.send(asker, :summary(piece))
  } else if peers.owner(turn, piece) == turn.me {
    @askers[piece] = asker
    @obtain(edit turn, peers, piece)
  }
}

pub fn Agenda.remind(edit self, edit turn: Turn, peers: Peers) {
  var due = List<PieceId>()
  while due.size < reminders_per_round and @awaited.pop_front() is some(piece) {
    if not @on_disk.has(piece) { due.push(piece) }
  }

  for piece in due { @ask(edit turn, peers, piece) }
}

pub fn Agenda.save(edit self, edit turn: Turn, peers: Peers, piece: PieceId) {
  require not @on_disk.has(piece)

  @on_disk.add(piece)
  @missing.swap_remove(piece)
  if @askers.swap_remove(piece) is some(asker) { turn.send(asker, :summary(piece)) }
  parent = turn.piece(piece).parent else return
  edit count = @missing.get(parent) else return
  count -= 1
  if count == 0 { @make_ready(edit turn, peers, parent) }
}

pub fn Agenda.has(self, piece: PieceId) -> Bool { @missing.has(piece) }

// Whether the summary is an input of a piece that has been taken on.
pub fn Agenda.has_use_for(self, turn: Turn, summary: PieceId) -> Bool {
  turn.piece(summary).parent is some(parent) and @missing.has(parent)
}

// Returns the first piece that has all its inputs.
pub fn Agenda.first_ready(edit self, is_joint: Bool) -> PieceId? {
  edit ready = if is_joint { @ready_joints } else { @ready_in_subtrees }
  loop {
    piece = try ready.peek()?.piece
    if not @on_disk.has(piece) { return piece }
    ready.pop(goes_before)
  }
}

fn Agenda.obtain(edit self, edit turn: Turn, peers: Peers, goal: PieceId) {
  var stack: List<PieceId> = [goal]
  while stack.pop() is some(piece) {
    if @on_disk.has(piece) or @missing.has(piece) { continue }
    if peers.owner(turn, piece) != turn.me {
      @ask(edit turn, peers, piece)
      continue
    }

    branch = turn.setup.plan[piece].branch
    if not @taken.has(branch) { turn.note(:took_branch(branch)) }
    @taken.add(branch)
    turn.note(:took_on(piece))
    inputs = turn.piece(piece).inputs.filter(input => not @on_disk.has(input))
    @missing[piece] = inputs.size
    if inputs.is_empty() { @make_ready(edit turn, peers, piece) }
    stack.extend(inputs)
  }
}

fn Agenda.ask(edit self, edit turn: Turn, peers: Peers, piece: PieceId) {
  turn.send(peers.owner(turn, piece), :want(piece))
  @awaited.push_back(piece)
}

fn Agenda.make_ready(edit self, edit turn: Turn, peers: Peers, piece: PieceId) {
  turn.note(:ready(piece))
  edit ready = if turn.setup.plan[piece].is_joint { @ready_joints } else { @ready_in_subtrees }
  ready.push(Ready { is_stranded: peers.is_stranded(turn, piece), piece }, goes_before)
}
