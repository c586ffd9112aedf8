// Pieces that have all their inputs, and which of them is next.
//
// A branch may have thousands, and change hands every few rounds. So they stay on its shelf, and
// only join the line as their turn nears.
import ./job { PieceId, StationId }
import ./peers { Peers }
import ./plan { Branch }
import ./turn { Turn }

// Stranded pieces come last. The rest are in depth-first order, which keeps few summaries waiting.
data Ready { is_stranded: Bool, piece: PieceId }

fn goes_before(a: Ready, b: Ready) -> Bool { (a.is_stranded, a.piece) < (b.is_stranded, b.piece) }

fn is_earlier(a: PieceId, b: PieceId) -> Bool { a < b }

// Those that were found to be stranded stay so, for as long as all of `without` are silent.
data Shelf {
  unchecked: Heap<PieceId> = Heap(),
  stranded: Heap<PieceId> = Heap(),
  without: Set<StationId> = Set(),
}

// Both may still list pieces that have since reached the disk.
pub type Backlog {
  // Of each branch that's on the agenda, this has a piece that goes before all of its shelf.
  line: Heap<Ready> = Heap(),
  shelves: Map<Branch, Shelf> = Map(),
}

pub fn Backlog.new() -> Backlog { Backlog {} }

// Adds a piece whose branch is on the agenda.
pub fn Backlog.line_up(edit self, turn: Turn, peers: Peers, piece: PieceId) {
  @line.push(Ready { is_stranded: peers.is_stranded(turn, piece), piece }, goes_before)
}

// Adds a piece whose branch isn't.
pub fn Backlog.shelve(edit self, turn: Turn, piece: PieceId) {
  @shelves.get_or_insert(turn.setup.plan[piece].branch, Shelf {}).unchecked.push(piece, is_earlier)
}

pub fn Backlog.shelve_all(edit self, turn: Turn) {
  for ready in replace(edit @line, Heap()).into_list() { @shelve(turn, ready.piece) }
}

// Lines up the next piece from a branch's shelf.
pub fn Backlog.draw(edit self, turn: Turn, peers: Peers, branch: Branch) {
  edit shelf = @shelves.get(branch) else return
  if shelf.pop(turn, peers) is some(ready) { @line.push(ready, goes_before) }
}

pub fn Backlog.first(edit self, turn: Turn, peers: Peers, on_disk: Set<PieceId>) -> PieceId? {
  loop {
    piece = try @line.peek()?.piece
    if not on_disk.has(piece) { return piece }
    @line.pop(goes_before)
    @draw(turn, peers, turn.setup.plan[piece].branch)
  }
}

fn Shelf.pop(edit self, turn: Turn, peers: Peers) -> Ready? {
  if not peers.silent.has_all(@without) {
    while @stranded.pop(is_earlier) is some(piece) { @unchecked.push(piece, is_earlier) }
  }

  while @unchecked.pop(is_earlier) is some(piece) {
    if not peers.is_stranded(turn, piece) { return Ready { is_stranded: false, piece } }
    @stranded.push(piece, is_earlier)
    @without = peers.silent
  }

  Ready { is_stranded: true, piece: try @stranded.pop(is_earlier) }
}
