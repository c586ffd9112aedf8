// The pieces that a workstation has to solve, and the summaries that it has.
//
// Work is driven by demand. The root's owner takes on the root, and whoever takes on a piece asks
// for the inputs that aren't on its disk. Recovering from a crash is no different from starting.
//
// On a bad network, pieces change hands every few rounds. So they're taken on and dropped a branch
// at a time, and what's known of a branch is kept up to date even while it's off the agenda.
import ./backlog { Backlog }
import ./job { PieceId, StationId }
import ./peers { Peers }
import ./plan { Branch }
import ./setup { Setup }
import ./turn { Turn }

// A piece may have thousands of inputs, so they take turns to be asked for again.
const reminders_per_round = 32

pub type Agenda {
  pub readonly on_disk: Set<PieceId>,
  pub readonly taken: Set<Branch> = Set(),
  // Each unsolved piece of a branch that was ever taken on, and how many inputs it lacks.
  missing: Map<PieceId, Int> = Map(),
  // The branches that lead into each of those, in depth-first order. Some may be solved by now.
  feeders: Map<Branch, List<Branch>> = Map(),
  // Who last asked for each piece that isn't solved yet. Anyone else will ask again.
  askers: Map<PieceId, StationId> = Map(),
  // This may still list pieces that have since reached the disk.
  awaited: Deque<PieceId> = Deque(),
  ready_joints: Backlog = Backlog(),
  ready_in_subtrees: Backlog = Backlog(),
}

pub fn Agenda.new(edit turn: Turn, peers: Peers, take on_disk: Set<PieceId>) -> Agenda {
  var agenda = Agenda { on_disk }
  agenda.rebuild(edit turn, peers)
  agenda
}

// Works out which branches are needed from scratch, for when they have changed hands.
pub fn Agenda.rebuild(edit self, edit turn: Turn, peers: Peers) {
  turn.note(:cleared_agenda)
  former = replace(edit @taken, Set())
  @awaited.clear()
  @ready_joints.shelve_all(turn)
  @ready_in_subtrees.shelve_all(turn)
  @askers.retain((piece, _) => peers.owner(turn, piece) == turn.me)

  root = turn.setup.job.root()
  if peers.owner(turn, root) == turn.me { @obtain(edit turn, peers, root) }
  for piece in @askers.keys() { @obtain(edit turn, peers, piece) }
  dropped = former.keys().filter(branch => not @taken.has(branch))
  if not dropped.is_empty() { turn.note(:dropped(dropped)) }
}

// A request for someone else's piece is ignored, until the two agree on who is down.
pub fn Agenda.answer(edit self, edit turn: Turn, peers: Peers, asker: StationId, piece: PieceId) {
  if @on_disk.has(piece) {
    turn.send(asker, :summary(piece))
  } else if peers.owner(turn, piece) == turn.me {
    @askers[piece] = asker
    @obtain(edit turn, peers, piece)
  }
}

pub fn Agenda.remind(edit self, edit turn: Turn, peers: Peers) {
  var due = List<PieceId>()
  while due.size < reminders_per_round and @awaited.pop_front() is some(piece) {
    if not @on_disk.has(piece) { due.push(piece) }
  }

  for piece in due { @ask(edit turn, peers, piece) }
}

pub fn Agenda.save(edit self, edit turn: Turn, peers: Peers, piece: PieceId) {
  require not @on_disk.has(piece)

  @on_disk.add(piece)
  @missing.swap_remove(piece)
  if @askers.swap_remove(piece) is some(asker) { turn.send(asker, :summary(piece)) }
  parent = turn.piece(piece).parent else return
  edit count = @missing.get(parent) else return
  count -= 1
  if count > 0 { return }
  is_joint = turn.setup.plan[parent].is_joint
  if @has(turn.setup, parent) {
    @backlog(is_joint).line_up(turn, peers, parent)
    turn.note(:ready(parent))
  } else {
    @backlog(is_joint).shelve(turn, parent)
  }
}

pub fn Agenda.has(self, setup: Setup, piece: PieceId) -> Bool {
  @missing.has(piece) and @taken.has(setup.plan[piece].branch)
}

// Returns the first piece that has all its inputs.
pub fn Agenda.first_ready(edit self, turn: Turn, peers: Peers, is_joint: Bool) -> PieceId? {
  @backlog(is_joint).first(turn, peers, @on_disk)
}

fn Agenda.backlog(self, is_joint: Bool) -> edit Backlog {
  if is_joint { @ready_joints } else { @ready_in_subtrees }
}

fn Agenda.obtain(edit self, edit turn: Turn, peers: Peers, goal: PieceId) {
  // Nobody asks for any other piece, since whoever owns its parent owns it too.
  require turn.setup.plan[goal].branch.top == goal

  var stack: List<Branch> = [Branch { top: goal }], added = List<Branch>()
  while stack.pop() is some(branch) {
    if @on_disk.has(branch.top) or @taken.has(branch) { continue }
    if peers.owner(turn, branch.top) != turn.me {
      @ask(edit turn, peers, branch.top)
      continue
    }

    if not @missing.has(branch.top) { @survey(turn, branch) }
    @taken.add(branch)
    added.push(branch)
    @ready_joints.draw(turn, peers, branch)
    @ready_in_subtrees.draw(turn, peers, branch)
    edit feeders = @feeders.get(branch) else continue
    feeders.retain(feeder => not @on_disk.has(feeder.top))
    stack.extend(feeders)
  }

  if not added.is_empty() { turn.note(:took_on(added)) }
}

// Goes through a branch's pieces, the first time that it's taken on.
fn Agenda.survey(edit self, turn: Turn, branch: Branch) {
  var stack: List<PieceId> = [branch.top], feeders = List<Branch>()
  while stack.pop() is some(piece) {
    placement = turn.setup.plan[piece]
    if placement.branch != branch {
      feeders.push(placement.branch)
      continue
    }

    inputs = turn.piece(piece).inputs.filter(input => not @on_disk.has(input))
    @missing[piece] = inputs.size
    if inputs.is_empty() { @backlog(placement.is_joint).shelve(turn, piece) }
    stack.extend(inputs)
  }

  if not feeders.is_empty() { @feeders[branch] = feeders.reversed() }
}

fn Agenda.ask(edit self, edit turn: Turn, peers: Peers, piece: PieceId) {
  turn.send(peers.owner(turn, piece), :want(piece))
  @awaited.push_back(piece)
}
