import random
import ./drafts { alike, job_of, piece, station }
import ./samples { ash, birch, cedar }
import ./setup { Tuning }

// Runs the frame, whose root belongs to birch, and can spare elm's memory but not ash's.
fn run_frame(faults: Faults) -> (Ending, List<Event>) {
  setup = Setup(samples.frame())
  var simulation = Simulation(setup, faults), events = List<Event>()
  ending = simulation.run(event => events.push(event))
  (ending, events)
}

fn crash(station: StationId, at: Size, downtime: Amount? = none) -> Crash {
  Crash { station, at, downtime }
}

fn count_solved(events: [Event]) -> Int { events.count(event => event.fact is :solved(_, _)) }

test "each piece is solved once, even if messages are lost" {
  (ending, events) = run_frame(Faults { loss: each(0, 20) })
  expect ending == :solved(birch) and count_solved(events) == 15
}

test "the seed decides the run" {
  expect run_frame(Faults { seed: 7, loss: 20 }) == run_frame(Faults { seed: 7, loss: 20 })
  expect run_frame(Faults { seed: 7, loss: 20 }) != run_frame(Faults { seed: 8, loss: 20 })
}

test "a short crash loses no piece that was solved" {
  (ending, events) =
    run_frame(Faults { crashes: [crash(each(ash, birch, cedar), each(0, 100, 200, 300), 20)] })
  expect ending == :solved(birch) and count_solved(events) == 15
}

test "the next workstation takes over from one that never comes back" {
  (ending, events) = run_frame(Faults { crashes: [crash(samples.elm, 50)] })
  expect ending == :solved(birch)
  expect count_solved(events.filter(event => event.station == ash)) == 4 + 3
}

test "a run stalls if the memory that it needs is gone for good, but not if it will be back" {
  expect run_frame(Faults { crashes: [crash(ash, 50)] }).0 == :stalled
  expect run_frame(Faults { crashes: [crash(ash, 50, 25_000)] }).0 == :solved(birch)
  expect run_frame(Faults { crashes: List.filled_by(4, at => crash(StationId(at), 9)) }).0
    == :stalled
}

test "crashes that overlap or touch are one outage" {
  (_, events) =
    run_frame(Faults { crashes: [crash(ash, 30, 10), crash(ash, 10, 20), crash(ash, 15, 5)] })
  expect events.filter(event => event.fact is :crashed | :restarted).map(event => event.at)
    == [10, 40]
}

test "memory is freed without waiting for a lapse, if a release is lost or its owner restarts" {
  faults = if each(true, false) {
    Faults { seed: each(0..10), loss: 20 }
  } else {
    Faults { crashes: [crash(each(ash, birch), 120 + 20 * each(0..5), 1)] }
  }

  expect not run_frame(faults).1.any(event => event.fact is :lapsed(_))
}

test "a large team is recruited in a few attempts on a bad network" {
  setup = Setup(job_of(alike(40, memory: 1), [piece("top", 40, 1)]))
  var simulation = Simulation(setup, Faults { loss: 50 }), attempts = 0
  ending = simulation.run(event => if event.fact is :recruiting(_, _) { attempts += 1 })
  expect ending is :solved(_) and attempts <= 10
}

test "a piece that a late crash wiped out gets the time to be done again" {
  setup = Setup(job_of(alike(3, memory: 1), [piece("top", 1, 50_000)]))
  var simulation = Simulation(setup, Faults { crashes: [crash(ash, 49_000), crash(birch, 98_000)] })
  expect simulation.run(_ => {}) == :solved(cedar)
}

test "a crash of a workstation that's down for good doesn't put off the end" {
  setup = Setup(samples.frame())
  for_good = List.filled_by(each(1, 4), at => crash(StationId(at), 9))
  var plain = Simulation(setup, Faults { crashes: for_good })
  var again = Simulation(setup, Faults { crashes: for_good + [crash(ash, 50_000, each(none, 9))] })
  expect plain.run(_ => {}) == :stalled and again.run(_ => {}) == :stalled
  expect again.now == plain.now
}

test "a workstation is down exactly while one of its crashes lasts" (seed: u32) {
  var rng = random.new(seed)
  crashes = List.filled_by(rng.below(7), _ => {
    downtime: Amount? = if rng.chance(0.8) { rng.between(1, 8) } else { none }
    crash(StationId(rng.below(3)), rng.below(20), downtime)
  })

  setup = Setup(samples.frame(), Tuning { report_every: 1 })
  var simulation = Simulation(setup, Faults { crashes })
  while simulation.now < 30 {
    tick = simulation.now
    while simulation.now == tick { _ = simulation.step() }
    for id, machine in simulation.machines {
      expect machine.is_up() != crashes.any(each => {
        each.station == id
          and each.at <= tick
          and not (each.downtime is some(ticks) and each.at + ticks <= tick)
      })
    }
  }
}

// Elm solves `large`, which needs all four workstations, and birch gets its summary before elm
// crashes. While birch is down, cedar takes over `middle`, and asks ash to solve `large` again.
test "a piece that no longer fits, and is no longer needed, doesn't block the root" {
  others = ["birch", "cedar", "elm"].map(name => station(name, 10))
  setup = Setup(job_of([station("ash", 10, speed: 1000)] + others, [
    piece("top", 1, 5, ["heavy", "middle"]),
    piece("heavy", 1, 2000),
    piece("middle", 1, 900, ["a", "b", "large"]),
    piece("a", 11, 9),
    piece("b", 11, 5),
    piece("large", 36, 4),
  ]))

  crashes: List<Crash> = [crash(samples.elm, 300), crash(birch, 700, 300)]
  var simulation = Simulation(setup, Faults { crashes })
  expect simulation.run(_ => {}) == :solved(ash)
}

// Nobody can tell which pieces are still needed, so any that's left undone may be one.
test "with no loss, a run only gives up once all that could be solved has been" (seed: u32) {
  var rng = random.new(seed)
  (setup, faults) = samples.random_risky_run(edit rng)
  var simulation = Simulation(setup, Faults { ..faults, loss: 0 })
  if simulation.run(_ => {}) != :stalled { return }

  survivors = simulation.machines.items.filter(machine => machine.is_up())
  for machine in survivors {
    agenda = machine.station.agenda
    for id: PieceId, piece in setup.job.pieces {
      if agenda.has(setup, id) and piece.inputs.all(input => agenda.on_disk.has(input)) {
        expect survivors.sum(each => each.station.memory.capacity / piece.row_memory) < piece.rows
      }
    }
  }
}

// A small run with little patience stands in for one that would be too large to draw.
test "with no loss, a run that can be solved is, even with little patience" (seed: u32) {
  var rng = random.new(seed)
  (setup, faults) = match each(0..4) {
    0 => samples.random_crowded_run(edit rng)
    1 => samples.random_wide_run(edit rng)
    2 => samples.random_long_run(edit rng)
    else => samples.random_run(edit rng)
  }

  var simulation = Simulation(setup, Faults { ..faults, loss: 0 }, patience: 4)
  expect simulation.run(_ => {}) is :solved(_)
}

test "avoiding workstations doesn't stall a run that can be solved" (seed: u32) {
  var rng = random.new(seed)
  (setup, faults) = if each(true, false) {
    samples.random_crowded_run(edit rng)
  } else {
    samples.random_run(edit rng)
  }

  avoiding = samples.avoiding_some(edit rng, setup)
  var simulation = Simulation(avoiding, Faults { ..faults, loss: 0 }, patience: 4)
  expect simulation.run(_ => {}) is :solved(_)
}

// When a run gives up whose only piece needs a workstation that crashes for good.
fn hopeless_end(work: Amount, summary: Amount) -> Tick {
  setup = Setup(job_of(alike(2, memory: 1), [piece("top", 2, work, summary: summary)]))
  var simulation = Simulation(setup, Faults { crashes: [crash(birch, 0)] })
  expect simulation.run(_ => {}) == :stalled
  simulation.now
}

test "a hopeless run doesn't wait out a summary that's never made, or work that's never begun" {
  expect hopeless_end(1, 1_000_000) == hopeless_end(1, 1)
  expect hopeless_end(1_000_000, 1) == hopeless_end(1, 1)
}

test "a run never sits idle for longer than its timeouts allow" (seed: u32) {
  var rng = random.new(seed)
  (setup, faults) = samples.random_risky_run(edit rng)
  for_good = faults.crashes.filter(each => each.downtime is none)
  var simulation = Simulation(setup, Faults { ..faults, crashes: for_good }, patience: 4)
  stations = setup.job.workstations.size
  longest =
    (4 + stations + stations * stations) * setup.tuning.silence() + setup.tuning.report_every
  var last_busy = 0
  while simulation.ending is none {
    has_news = simulation.step().any(event => {
      event.fact is :crashed | :received(_, _) | :solved(_, _) | :abandoned(_, _, _)
    })

    is_trying = simulation.machines.items.any(machine => {
      machine.is_up() and machine.station.calculations.any(each => each.is_under_way())
    })

    if has_news or is_trying { last_busy = simulation.now }
    expect simulation.now - last_busy <= longest
  }
}

test "a run ends even if its calculations keep starting, and never finish" {
  tuning = Tuning { report_every: 1, max_delay: 1, missed_reports: 5 }
  setup = Setup(job_of(alike(8, memory: 2), [piece("top", 3, 1_000_000_000)]), tuning)
  var simulation = Simulation(setup, Faults { loss: 60 }, patience: 4), starts = 0
  ending = simulation.run(event => if event.fact is :started(_) { starts += 1 })
  expect ending == :stalled and starts > 4
}
