import ./samples { ash, birch, cedar }
import ./setup { Setup }

// Describes what has been sent since the last call.
fn sent(edit turn: Turn) -> Text {
  replace(edit turn.outbox, [])
    .map(each => match each.message {
      :reserve(_, rows) => "{each.to}: reserve {rows}"
      :start(_, work) => "{each.to}: start {work}"
      :release(_) => "{each.to}: release"
      else => panic("an attempt sends nothing else")
    })
    .join(", ")
}

// Birch has granted its share of the root, and cedar has yet to answer.
fn with_one_grant(scene: fn(edit Attempt, edit Turn)) {
  setup = Setup(samples.frame())
  var turn = Turn { setup, me: ash, now: 0 }
  shares: List<Share> = [
    Share { helper: birch, first: 0, end: 300 },
    Share { helper: cedar, first: 300, end: 400 },
  ]

  var attempt = Attempt.open(edit turn, setup.job.root(), shares, 80, 30)
  expect attempt.hear(edit turn, birch, :granted) == :under_way
  expect sent(edit turn) == "1: reserve 300, 2: reserve 100"
  scene(edit attempt, edit turn)
}

test "the last grant starts everyone, and the last result finishes the piece" {
  with_one_grant((attempt, turn) => {
    expect attempt.hear(edit turn, birch, :granted) == :under_way and sent(edit turn) == ""
    expect attempt.hear(edit turn, cedar, :granted) == :under_way
    expect sent(edit turn) == "1: start 60, 2: start 20"
    expect attempt.hear(edit turn, cedar, :done) == :under_way
    expect attempt.hear(edit turn, cedar, :forgotten) == :under_way
    expect attempt.hear(edit turn, cedar, :done) == :under_way
    expect attempt.chase(edit turn, Set.of([cedar])) == :under_way
    expect attempt.hear(edit turn, birch, :done) == :finished
    expect sent(edit turn) == "2: release, 2: release, 1: start 60, 1: release"
  })
}

test "one refusal releases everyone" {
  with_one_grant((attempt, turn) => {
    expect attempt.hear(edit turn, cedar, :refused) == :abandoned
    expect sent(edit turn) == "1: release, 2: release"
  })
}

test "a helper that doesn't answer is asked again, but not forever" {
  with_one_grant((attempt, turn) => {
    turn.now = 29
    expect attempt.chase(edit turn, Set()) == :under_way and sent(edit turn) == "2: reserve 100"
    turn.now = 30
    expect attempt.chase(edit turn, Set()) == :abandoned
    expect sent(edit turn) == "1: release, 2: release"
  })
}

test "losing a helper after the start releases everyone" {
  with_one_grant((attempt, turn) => {
    expect attempt.hear(edit turn, cedar, :granted) == :under_way
    progress = if each(true, false) {
      attempt.chase(edit turn, Set.of([cedar]))
    } else {
      attempt.hear(edit turn, cedar, :forgotten)
    }

    expect progress == :abandoned and sent(edit turn).ends_with("1: release, 2: release")
  })
}
