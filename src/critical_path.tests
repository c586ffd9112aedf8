import random
import ./drafts { job_of, piece, station }
import ./event { Event, Fact }
import ./job { Amount }
import ./plan { Branch }
import ./protocol { Ticket }
import ./samples { ash, birch }
import ./setup { Setup, Tuning }
import ./simulation { Crash, Faults, Simulation }
import ./team { Share }

// Returns the critical path, and when the root was solved.
fn path_of(setup: Setup, faults: Faults) -> (List<Leg>, Tick) {
  var simulation = Simulation(setup, faults), history = History(setup.job)
  :solved(solver) = simulation.run(event => history.record(event)) else panic("the run stalled")
  (find(setup, history, solver), simulation.now)
}

test "the path climbs from a leaf to the root, and accounts for every tick" (seed: u32) {
  var rng = random.new(seed)
  (setup, faults) = samples.random_run(edit rng)
  (legs, solved) = path_of(setup, faults)
  expect setup.job.pieces[legs[0].piece].inputs.is_empty()

  var elapsed = 0
  for at, leg in legs {
    expect setup.job.pieces[leg.piece].parent == legs.get(at + 1)?.piece
    expect leg.ticks.all((_, ticks) => ticks >= 0) and leg.ticks[:computing] > 0
    if faults.loss == 0 and faults.crashes.is_empty() { expect leg.ticks[:outage] == 0 }
    elapsed += leg.ticks.values().sum()
    expect leg.end == elapsed
  }

  expect elapsed == solved
}

test "a run in which nobody crashes or is presumed down has no outages" (seed: u32) {
  var rng = random.new(seed)
  (drawn, faults) = if each(true, false) {
    samples.random_lapsing_run(edit rng)
  } else {
    samples.random_run(edit rng)
  }

  setup = samples.avoiding_some(edit rng, drawn)
  var simulation = Simulation(setup, Faults { ..faults, crashes: [] }), history = History(setup.job)
  var has_lost_touch = false
  ending = simulation.run(event => {
    history.record(event)
    if event.fact is :lost_touch(_) { has_lost_touch = true }
  })

  :solved(solver) = ending else panic("the run stalled")
  expect has_lost_touch or find(setup, history, solver).all(leg => leg.ticks[:outage] == 0)
}

test "a piece isn't said to compute or read for longer than its sizes could take" (seed: u32) {
  var rng = random.new(seed)
  (setup, faults) = samples.random_run(edit rng)
  job = setup.job
  slowest = job.workstations.map(each => each.speed).min() else panic("a job has workstations")
  for leg in path_of(setup, faults).0 {
    piece = job.pieces[leg.piece]
    summaries = piece.inputs.sum(input => job.pieces[input].summary)
    expect leg.ticks[:computing] <= piece.work.ceil_div(slowest)
    expect leg.ticks[:disk] <= summaries.ceil_div(slowest)
  }
}

// With no loss, a leg has six messages to wait for: want, summary, reserve, granted, start and
// done. A workstation that has just come back may be a round late in being asked. A leaf is asked
// for by each piece above it in turn.
fn check_network_is_not_blamed(setup: Setup, faults: Faults) {
  (legs, _) = path_of(setup, Faults { ..faults, loss: 0 })
  for at, leg in legs {
    messages = if at == 0 { legs.size + 3 } else { 6 }
    rounds = if faults.crashes.is_empty() { 0 } else { 2 }
    expect leg.ticks[:messages]
      <= messages * setup.tuning.max_delay + rounds * setup.tuning.report_every
  }
}

test "a network that loses nothing is never blamed for a long wait" (seed: u32) {
  var rng = random.new(seed)
  (setup, faults) = samples.random_run(edit rng)
  check_network_is_not_blamed(setup, faults)
}

test "asking a dead workstation for an input isn't put down to the network" {
  (setup, faults) = samples.asking_a_dead_owner()
  check_network_is_not_blamed(setup, faults)

  // `beam` is solved at tick 271.
  expect path_of(setup, faults).0[1].ticks[:outage] == 620 - 271
}

// Describes the fork's path when a message takes a tick.
fn holdups(rows: Amount, crashes: List<Crash> = []) -> Text {
  job = samples.fork(rows)
  (legs, _) = path_of(Setup(job, Tuning { max_delay: 1 }), Faults { crashes })
  var words = List<Text>()
  for leg in legs {
    words.push("{job.pieces[leg.piece].name}:")
    for cause, ticks in leg.ticks {
      if ticks > 0 { words.push("{cause.name} {ticks}") }
    }
  }

  words.join(" ")
}

test "the input that came last is the one that's blamed" {
  expect holdups(10) == "b: computing 40 messages 1 top: computing 5 messages 1"
}

test "a crash is blamed for the work that it wiped out, and its downtime" {
  expect holdups(10, [Crash { station: ash, at: 30, downtime: 20 }])
    == "a: computing 40 outage 50 top: computing 5"
}

test "a takeover is blamed on the outage" {
  expect holdups(10, [Crash { station: birch, at: 0, downtime: none }])
    == "b: computing 40 outage 170 top: computing 5"
}

test "two joints that each hold what the other needs are refused, and then take turns" {
  expect holdups(160) == "b: computing 20 room 33 refused 8 messages 5 top: computing 5 messages 1"
}

test "a helper that comes back in time to be recruited is still blamed for the wait" {
  expect holdups(160, [Crash { station: birch, at: 0, downtime: 19 }])
    == "b: computing 20 room 23 refused 18 messages 4 outage 21 top: computing 5 messages 1"
}

test "the crash of a workstation that had no part in the run isn't blamed" {
  rows: Amount = each(10, 80)
  setup = Setup(
    job_of(
      [station("ash", 100), station("birch", 100), station("cedar", 1)],
      [
        piece("a", rows, 40, row_memory: 2),
        piece("b", rows, 40, row_memory: 2),
        piece("top", rows, 40, ["a", "b"], row_memory: 2),
      ],
    )
  )

  crash = Crash { station: samples.cedar, at: 0, downtime: each(none, 1) }
  (legs, _) = path_of(setup, Faults { seed: each(0..10), loss: 30, crashes: [crash] })
  expect legs.all(leg => leg.ticks[:outage] == 0)
}

test "a silence is blamed for the wait to take a piece over, and while it's dropped again" {
  setup = Setup(job_of([station("ash", 1), station("birch", 1)], [piece("top", 1, 40)]))
  top = setup.job.root()
  ticket = Ticket { owner: birch, piece: top, opened: 600 }
  story: List<(Tick, Fact)> = [
    (200, :lost_touch(ash)),
    (200, :took_on([Branch { top }])),
    (205, :dropped([Branch { top }])),
    (598, :took_on([Branch { top }])),
    (600, :recruiting(ticket, [Share { helper: birch, first: 0, end: 1 }])),
    (600, :started(ticket)),
    (640, :computed(ticket, 600, 600)),
    (640, :solved(ticket, birch)),
  ]

  var history = History(setup.job)
  for (at, fact) in story { history.record(Event { at, station: birch, fact }) }
  ticks = find(setup, history, birch)[0].ticks
  expect (ticks[:outage], ticks[:queued], ticks[:computing]) == (200 + 393, 5 + 2, 40)
}

test "a wait for the memory of a workstation that's down isn't put down to a lack of room" {
  // The root doesn't fit without cedar. With 1000 missed reports, nobody presumes that it's down.
  setup = Setup(samples.frame(), Tuning { missed_reports: each(16, 1000) })
  (legs, _) =
    path_of(setup, Faults { crashes: [Crash { station: samples.cedar, at: 320, downtime: 5000 }] })
  expect legs.sum(leg => leg.ticks[:outage]) > 4900
}

// Ash has `leg` ready at tick 30, and waits for the room that birch is using for `beam`. Birch then
// crashes, and nobody presumes that it's down.
test "the room of a workstation that's passed over doesn't hide an outage" {
  job = job_of(
    [station("ash", 100), station("birch", 100), station("cedar", 1000)],
    [
      piece("top", 1, 30, ["leg", "beam"]),
      piece("leg", 160, 400, ["foot"]),
      piece("beam", 90, 200),
      piece("foot", 1, 30),
    ],
  )

  setup = Setup(job, Tuning { missed_reports: 1000 }, Set.of([samples.cedar]))
  (legs, _) = path_of(setup, Faults { crashes: [Crash { station: birch, at: 50, downtime: 5000 }] })
  expect legs.map(leg => leg.ticks[:outage]) == [0, 5000, 0]
}

test "an outage that nobody notices never makes the frame look short of memory" {
  // With no crash, the whole run takes 485 ticks.
  setup = Setup(samples.frame(), Tuning { missed_reports: 1000 })
  crash = Crash { station: StationId(each(0..4)), at: 20 * each(0..24), downtime: 5000 }
  expect path_of(setup, Faults { crashes: [crash] }).0.sum(leg => leg.ticks[:room]) < 485
}

test "however long an outage lasts, no other cause is blamed for it" (seed: u32) {
  var rng = random.new(seed)
  stations = rng.between(2, 4)
  setup = Setup(samples.random_job(edit rng, stations, stations))
  crash = Crash { station: StationId(rng.below(stations)), at: rng.below(600), downtime: 40_000 }
  (legs, end) = path_of(setup, Faults { crashes: [crash] })
  expect end - legs.sum(leg => leg.ticks[:outage]) < 20_000
}
