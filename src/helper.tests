import ./protocol { Reply }
import ./samples { ash, birch }
import ./setup { Setup }

fn replies(turn: Turn) -> List<Reply> {
  turn.outbox.filter_map(sent => if sent.message is :reply(_, reply) { reply } else { none })
}

// Ash does 10 work in a tick, and each of the root's rows takes 7 memory.
fn with_helper(scene: fn(edit Helper, edit Turn, edit Memory, Ticket)) {
  setup = Setup(samples.frame())
  var helper = Helper(), turn = Turn { setup, me: ash, now: 0 }, memory = Memory(100)
  ticket = Ticket { owner: birch, piece: setup.job.root(), opened: 0 }
  scene(edit helper, edit turn, edit memory, ticket)
}

test "a repeated request reserves once, and one that doesn't fit is refused" {
  with_helper((helper, turn, memory, first) => {
    helper.reserve(edit turn, edit memory, first, 10)
    helper.reserve(edit turn, edit memory, first, 10)
    helper.reserve(edit turn, edit memory, Ticket { ..first, opened: 1 }, 5)
    expect replies(turn) == [:granted, :granted, :refused] and memory.reserved == 70
  })
}

test "a refusal is final, and is noted once" {
  with_helper((helper, turn, memory, first) => {
    expect memory.keep_summary(first.piece, 50)
    helper.reserve(edit turn, edit memory, first, 10)
    memory.drop_summary(first.piece)
    helper.reserve(edit turn, edit memory, first, 10)
    expect replies(turn) == [:refused, :refused] and turn.events.size == 1
  })
}

test "rows are computed once, however often the owner says to start" {
  with_helper((helper, turn, memory, first) => {
    helper.reserve(edit turn, edit memory, first, 10)
    helper.start(edit turn, first, 45)
    turn.now = 4
    helper.start(edit turn, first, 45)
    helper.finish_if_due(edit turn)
    expect replies(turn) == [:granted]

    turn.now = 5
    helper.finish_if_due(edit turn)
    helper.start(edit turn, first, 45)
    expect replies(turn) == [:granted, :done, :done] and helper.busy_until() is none
  })
}

test "a release that overtakes its request leaves nothing to reserve or start" {
  with_helper((helper, turn, memory, first) => {
    helper.release(edit turn, edit memory, first)
    helper.reserve(edit turn, edit memory, first, 10)
    helper.start(edit turn, first, 45)
    expect replies(turn) == [:refused, :forgotten]
      and memory.reserved == 0
      and helper.busy_until() is none
  })
}

test "a release stops its share, and the next one begins" {
  with_helper((helper, turn, memory, first) => {
    for each in [first, Ticket { ..first, opened: 1 }] {
      helper.reserve(edit turn, edit memory, each, 5)
      helper.start(edit turn, each, 100)
    }

    turn.now = 3
    helper.release(edit turn, edit memory, first)
    expect helper.busy_until() == 13 and memory.reserved == 35
  })
}

test "a reservation lapses unless its owner renews it" {
  with_helper((helper, turn, memory, first) => {
    helper.reserve(edit turn, edit memory, first, 10)
    turn.now = 100
    helper.start(edit turn, first, 9000)
    turn.now = 269
    helper.review(edit turn, edit memory)
    expect memory.reserved == 70

    turn.now = 270
    helper.review(edit turn, edit memory)
    expect memory.reserved == 0 and helper.busy_until() is none
  })
}
