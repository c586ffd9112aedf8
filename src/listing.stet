// One workstation's agenda, piece by piece, for the trace. The agenda itself only deals in whole
// branches, so this works the pieces out from its events.
import ./job { PieceId }
import ./plan { Branch }
import ./setup { Setup }

pub type Listing {
  on_disk: Set<PieceId> = Set(),
  pieces: Set<PieceId> = Set(),
  // What it had before the agenda was last cleared.
  former: Set<PieceId> = Set(),
}

pub fn Listing.new() -> Listing { Listing {} }

pub fn Listing.clear(edit self) { @former = replace(edit @pieces, Set()) }

// Returns the branches' unsolved pieces, from the first branch's top down.
pub fn Listing.take_on(edit self, setup: Setup, branches: [Branch]) -> List<PieceId> {
  taken = Set.of(branches)
  var added = List<PieceId>(), stack: List<PieceId> = [branches[0].top]
  while stack.pop() is some(piece) {
    if @on_disk.has(piece) or not taken.has(setup.plan[piece].branch) { continue }
    @pieces.add(piece)
    added.push(piece)
    stack.extend(setup.job.pieces[piece].inputs)
  }

  added
}

// The pieces that haven't been taken on again since the agenda was cleared.
pub fn Listing.dropped(self) -> List<PieceId> {
  @former.keys().filter(piece => not @pieces.has(piece))
}

pub fn Listing.save(edit self, piece: PieceId) {
  @on_disk.add(piece)
  @pieces.swap_remove(piece)
}

pub fn Listing.has_inputs(self, setup: Setup, piece: PieceId) -> Bool {
  setup.job.pieces[piece].inputs.all(input => @on_disk.has(input))
}
