// Checks what the report prints against what an observer saw during the run.
import random
import ./critical_path { Pacer }
import ./drafts { job_of, piece, station }
import ./samples
import ./search { paragraph }
import ./setup { Setup }
import ./simulation { Faults }

pub data Run {
  printed: Text,
  ending: Ending,
  end: Int,
  events: List<Event>,
  // The most that each workstation's memory held after any step.
  peaks: SideTable<StationId, Int>,
}

pub fn watch(setup: Setup, faults: Faults) -> Run {
  var simulation = Simulation(setup, faults), report = Report(setup.job), events = List<Event>()
  var peaks = SideTable<StationId, Int>.filled(setup.job.workstations, 0)
  loop {
    for event in simulation.step() {
      report.record(event)
      events.push(event)
    }

    for id, machine in simulation.machines {
      memory = machine.station.memory
      var used = 0
      for _, size in memory.reservations { used += size }
      for _, size in memory.summaries { used += size }
      peaks[id] = max(peaks[id], used)
    }

    ending = simulation.ending else continue
    printed = report.conclude(simulation, ending).text
    return Run { printed, ending, end: simulation.now, events, peaks }
  }
}

pub fn check_workstations(job: Job, run: Run) {
  var expected: List<Text> = ["Workstation Peak memory Solved Helped Refused Spilled Crashes"]
  for id: StationId, workstation in job.workstations {
    facts = run.events.filter(event => event.station == id).map(event => event.fact)
    counts = [
      facts.count(fact => fact is :solved(_, _)),
      facts.count(fact => fact is :computed(ticket, _, _) and ticket.owner != id),
      facts.count(fact => fact is :refused(_, _, _)),
      facts.count(fact => fact is :spilled(_)),
      facts.count(fact => fact is :crashed),
    ]

    expected.push("{workstation.name} {run.peaks[id]} of {workstation.memory} {spaced(counts)}")
  }

  expect paragraph(run.printed, 1) == expected
}

pub fn root_name(job: Job) -> Text {
  job.pieces.first_where(each => each.parent is none)?.name else panic("a job has a root")
}

fn spaced(numbers: [Int]) -> Text { numbers.map(number => "{number}").join(" ") }

// The path has to be short enough to be listed in full.
pub fn check_path(setup: Setup, run: Run) {
  job = setup.job
  :solved(solver) = run.ending else panic("the run stalled")
  expect paragraph(run.printed, 0)[0]
    == "Solved {root_name(job)} at tick {run.end}, on {job.workstations[solver].name}."

  var history = History(job)
  for event in run.events { history.record(event) }
  legs = critical_path.find(setup, history, solver)
  causes = Cause.all.filter(cause => legs.any(leg => leg.ticks[cause] != 0))
  var expected: List<Text> = [
    "Critical path Owner Solved at {causes.map(cause => cause.heading).join(" ")}",
  ]

  for leg in legs {
    ticks = spaced(causes.map(cause => leg.ticks[cause]))
    expected.push(
      "{job.pieces[leg.piece].name} {job.workstations[leg.station].name} {leg.end} {ticks}"
    )
  }

  totals = causes.map(cause => legs.sum(leg => leg.ticks[cause]))
  expect paragraph(run.printed, 2) == expected + ["Total {spaced(totals)}"]
    and totals.sum() == run.end
  expect fair_verdicts(job, legs).has(paragraph(run.printed, 3).join("\n"))
}

// The earlier column wins a tie between causes. There are several verdicts if pieces tie.
fn fair_verdicts(job: Job, legs: [Leg]) -> List<Text> {
  delays = Cause.all.filter(cause => cause != :computing)
  most = delays.map(cause => legs.sum(leg => leg.ticks[cause])).max() else 0
  if most == 0 { return ["Nothing held up the root but computing."] }

  cause = delays.filter(each => legs.sum(leg => leg.ticks[each]) == most)[0]
  worst = legs.filter(each => legs.all(other => other.ticks[cause] <= each.ticks[cause]))
  worst.map(leg => {
    "The root was held up most by {cause.description}, above all at {job.pieces[leg.piece].name}."
  })
}

test "the disk loses a tie with a lack of room, and wins one with refusals" {
  job = samples.frame()
  (rival, words) = each((Cause.room, "waiting for room"), (Cause.refused, "back from disk"))
  ticks = Map.of(Cause.all, cause => (cause, if cause == :disk or cause == rival { 5 } else { 0 }))
  pacer = Pacer { station: samples.ash, queued: 0 }
  expect verdict(job, [Leg { piece: job.root(), station: samples.ash, end: 10, ticks, pacer }])
    .ends_with("{words}, above all at frame.\n")
}

test "the report prints the real peaks and counts, and the whole critical path" (seed: u32) {
  var rng = random.new(seed)
  (setup, faults) = samples.random_run(edit rng)
  run = watch(setup, faults)
  check_workstations(setup.job, run)
  check_path(setup, run)
}

// Ash solves a chain by itself. Piece n has n work and n rows, and the last is the root.
fn chain(length: Size) -> Setup {
  var pieces = List.filled_by(length, at => piece("p{at + 1}", at + 1, at + 1))
  for n in 1..length { pieces[n].inputs.push("p{n}") }
  Setup(job_of([station("ash", 100)], pieces))
}

test "a long path lists its 20 slowest pieces in order, and adds up the rest" {
  run = watch(chain(23), Faults {})
  listed = List.filled_by(20, at => at + 4).map(n => "p{n} ash {n * (n + 1) / 2} {n}")
  expect paragraph(run.printed, 2)[1..] == listed + ["(3 more) 6", "Total 276"]
  expect paragraph(run.printed, 3) == ["Nothing held up the root but computing."]
}

test "a peak from before a restart is still printed" {
  // Ash has done its part of the root by then, and holds nothing after it restarts.
  setup = Setup(samples.frame())
  crash = simulation.Crash { station: samples.ash, at: 484, downtime: 1 }
  run = watch(setup, Faults { crashes: [crash] })
  expect paragraph(run.printed, 1)[1] == "ash 1196 of 1200 4 2 0 0 1"
}
