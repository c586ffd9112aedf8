// A job is what the designer supplies: the workstations, and the tree of pieces to solve.
import json { Json }

// Rows, memory, work and speed. The limit leaves room to add up millions of them.
pub type Amount = Int where 1 <= it <= 1_000_000_000_000
pub type Name = Text where is_name(it), "must be letters, digits, '-', '_' or '.'"

pub type StationId = index of Job.workstations
pub type PieceId = index of Job.pieces

// `speed` is the work that it does in one tick.
pub data Workstation { name: Name, memory: Amount, speed: Amount = 1 }

// One calculation, which reduces its inputs' summaries to a summary of its own.
pub data Piece {
  name: Name,
  inputs: List<PieceId>,
  parent: PieceId?,
  rows: Amount,
  row_memory: Amount,
  work: Amount,
  summary: Amount,
}

// The pieces are in depth-first order, each after its inputs, so the root is last.
pub type Job { pub readonly workstations: List<Workstation>, pub readonly pieces: List<Piece> }

// A job as it's written in a file, where pieces come in any order and name their inputs.
pub data Draft is Json { workstations: List<Workstation>, pieces: List<DraftPiece> }

pub data DraftPiece {
  name: Name,
  inputs: List<Name> = [],
  rows: Amount,
  row_memory: Amount,
  work: Amount,
  summary: Amount,
}

pub type Problem =
  | no_workstations
  | no_pieces
  | repeated_name(Text)
  | unknown_input(Text)
  | input_used_twice(Text)
  | two_roots(Text, Text)
  | cycle(Text)
  | too_large(Text)

Problem is Shown {
  fn text(self) -> Text {
    match self {
      :no_workstations => "there are no workstations"
      :no_pieces => "there are no pieces"
      :repeated_name(name) => "the name {name} is used twice"
      :unknown_input(name) => "the input {name} isn't a piece"
      :input_used_twice(name) => "{name} is an input more than once"
      :two_roots(first, second) => "both {first} and {second} are roots"
      :cycle(name) => "{name} leads into a cycle, and never to a root"
      :too_large(name) => "the rows of {name} don't fit in all the workstations together"
    }
  }
}

pub fn Piece.memory(self) -> Int { @rows * @row_memory }

pub fn Job.root(self) -> PieceId { PieceId(@pieces.size - 1) }

pub fn Job.station_ids(self) -> List<StationId> {
  List.filled_by(@workstations.size, at => StationId(at))
}

// How many rows of that size those workstations could hold between them, if they were empty. A row
// can't be split.
pub fn Job.rows_held(self, ids: [StationId], row_memory: Amount) -> Int {
  ids.sum(id => @workstations[id].memory / row_memory)
}

pub fn Job.find_station(self, name: Str) -> StationId? {
  StationId(try @workstations.find_where(workstation => workstation.name == name))
}

pub fn Job.parse(source: [u8]) -> Job { Job(json.decode_strict<Draft>(source)) }

pub fn Job.new(draft: Draft) -> Job {
  if draft.workstations.is_empty() { fail Problem.no_workstations }
  if draft.pieces.is_empty() { fail Problem.no_pieces }
  check_distinct(draft.workstations.map(workstation => workstation.name))
  check_distinct(draft.pieces.map(piece => piece.name))
  var job = Job { workstations: draft.workstations, pieces: [] }
  everyone = job.station_ids()
  for piece in draft.pieces {
    if job.rows_held(everyone, piece.row_memory) < piece.rows { fail Problem.too_large(piece.name) }
  }

  // A misspelt input also leaves a second root, so it's looked for before the tree's shape is.
  check_inputs_exist(draft.pieces)
  job.pieces = link(inputs_first(draft.pieces))
  job
}

fn is_name(text: Str) -> Bool {
  not text.is_empty() and text.bytes.all(c => c.is_letter() or c.is_digit() or c is '-' | '_' | '.')
}

fn check_distinct(names: [Name]) {
  var seen = Set<Text>()
  for name in names {
    if seen.has(name) { fail Problem.repeated_name(name) }
    seen.add(name)
  }
}

fn check_inputs_exist(drafts: [DraftPiece]) {
  names = Set.of(drafts.map(draft => draft.name))
  for draft in drafts {
    for input in draft.inputs {
      if not names.has(input) { fail Problem.unknown_input(input) }
    }
  }
}

// Returns the one piece that isn't an input.
fn find_root(drafts: [DraftPiece]) -> Name {
  var inputs = Set<Text>()
  for draft in drafts {
    for input in draft.inputs {
      if inputs.has(input) { fail Problem.input_used_twice(input) }
      inputs.add(input)
    }
  }

  roots = drafts.filter(draft => not inputs.has(draft.name))
  match roots {
    [] => fail Problem.cycle(drafts[0].name)
    [root] => root.name
    [first, second, ..] => fail Problem.two_roots(first.name, second.name)
  }
}

// This doesn't recurse, since a tree may be one long chain.
fn inputs_first(drafts: [DraftPiece]) -> List<DraftPiece> {
  var unvisited = Map.of(drafts, draft => (draft.name, draft))
  var order = List<DraftPiece>(), stack: List<Name> = [find_root(drafts)]
  while stack.pop() is some(name) {
    draft = unvisited.swap_remove(name) else panic("each input is a piece, and is used once")
    stack.extend(draft.inputs)
    order.push(draft)
  }

  if not unvisited.is_empty() { fail Problem.cycle(unvisited.key_at(0)) }
  order.reverse()
  order
}

// Replaces names with ids. Each draft has to come after its inputs.
fn link(drafts: [DraftPiece]) -> List<Piece> {
  var ids = Map<Text, PieceId>(), pieces = List<Piece>()
  for position, draft in drafts {
    DraftPiece { name, rows, row_memory, work, summary, .. } = draft
    ids[name] = PieceId(position)
    inputs = draft.inputs.map(input => ids[input])
    for input in inputs { pieces[Int(input)].parent = PieceId(position) }
    pieces.push(Piece { name, inputs, parent: none, rows, row_memory, work, summary })
  }

  pieces
}
