import ./drafts { job_of, piece, station }

fn job_with(pieces: List<DraftPiece>) -> Job {
  job_of([station("ash", 10), station("elm", 10)], pieces)
}

test "pieces are put in depth-first order, and linked both ways" {
  job = job_with([
    piece("c"),
    piece("top", inputs: ["ab", "c"]),
    piece("b"),
    piece("ab", inputs: ["a", "b"]),
    piece("a"),
  ])
  expect job.pieces.map(each => each.name).join(" ") == "a b ab c top"
  expect job.pieces[job.root()].inputs == [PieceId(2), PieceId(3)]
  expect job.pieces.filter_map(each => each.parent).map(id => Int(id)) == [2, 2, 4, 4]
}

test "anything but a single tree is refused" {
  expect job_with([]) fails :no_pieces
  expect job_with([piece("a"), piece("a")]) fails :repeated_name("a")
  expect job_with([piece("a", inputs: ["x"])]) fails :unknown_input("x")
  expect job_with([piece("a"), piece("b", inputs: ["a", "a"])]) fails :input_used_twice("a")
  expect job_with([piece("a"), piece("b")]) fails :two_roots("a", "b")
  expect job_with([piece("a", inputs: ["a"])]) fails :cycle("a")
  expect job_with([
    piece("a", inputs: ["b"]),
    piece("b", inputs: ["a"]),
    piece("top"),
  ]) fails :cycle("a")
}

type Number = Int where 0 <= it <= 7

// With so few names, most of these also have several roots, a cycle or an input that's used twice.
test "the first input that names no piece is reported, however tangled the rest" (
  inputs: List<List<Number>>,
) {
  pieces = List.filled_by(inputs.size, at => piece("p{at}", inputs: inputs[at].map(n => "p{n}")))
  if inputs.flat_map(each => each).first_where(n => n >= inputs.size) is some(unknown) {
    expect job_with(pieces) fails :unknown_input(name) and name == "p{unknown}"
  } else {
    _ = job_with(pieces) catch e {
      expect e is not :unknown_input(_)
      return
    }
  }
}

test "there have to be workstations, with different names" {
  expect job_of([], [piece("a")]) fails :no_workstations
  expect job_of([station("ash", 10), station("ash", 10)], [piece("a")]) fails :repeated_name("ash")
}

test "a row can't be split between workstations" {
  expect job_with([piece("a", rows: 4, row_memory: 4)]) succeeds
  expect job_with([piece("a", rows: 5, row_memory: 4)]) fails :too_large("a")
}
