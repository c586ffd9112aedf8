// Checks when a hopeless run ends, and the reasons that it gives, against what an observer saw.
import random
import ./drafts { job_of, piece, station }
import ./job { DraftPiece }
import ./protocol { Tick, Ticket }
import ./report { Run, check_path, check_workstations, root_name, watch }
import ./samples { ash, birch, cedar }
import ./search { arrival, paragraph }
import ./setup { Setup, Tuning }
import ./simulation { Crash, Faults }

fn Run.has_summary(self, id: StationId, piece: PieceId) -> Bool {
  arrival(@events, id, piece) is not none
}

// Whether the workstation has failed to get the piece calculated for want of others.
fn Run.has_lacked_team(self, id: StationId, piece: PieceId) -> Bool {
  @events.any(
    event => event.station == id and match event.fact {
      :abandoned(ticket, setback, _) => ticket.piece == piece and setback != :unneeded
      :short_of_room(waiting) => waiting == piece
      else => false
    }
  )
}

// How many ticks had a calculation running after the last change, which is the event at that
// position and tick. Only an owner's first 100 starts of each piece count.
fn Run.ticks_calculating(self, change: Int, since: Tick) -> Int {
  var starts = Map<Ticket, Tick>(), ends = Map<Ticket, Tick>()
  for position, event in @events {
    match event.fact {
      :started(ticket) => starts[ticket] = max(event.at, since)
      :solved(ticket, _) | :abandoned(ticket, _, _) if position <= change =>
        starts.retain((each, _) => each != ticket)
      :abandoned(ticket, _, _) => ends[ticket] = event.at
      :crashed => starts.retain((each, _) => each.owner != event.station)
      else => {}
    }
  }

  var counts = Map<(StationId, PieceId), Int>(), busy = Set<Tick>()
  for ticket, start in starts {
    counts.increment((ticket.owner, ticket.piece))
    if counts[(ticket.owner, ticket.piece)] > 100 { continue }
    for tick in start..(ends.get(ticket) else @end) { busy.add(tick) }
  }

  busy.size
}

fn check_patience(setup: Setup, run: Run, survivors: [StationId]) {
  Setup { job, tuning, .. } = setup
  change = run.events.find_last_where(event => {
    event.fact is :solved(_, _) | :received(_, _) | :crashed | :restarted
  })

  since = if change is some(position) { run.events[position].at } else { 0 }
  quiet = run.end - since
  if survivors.is_empty() {
    expect quiet <= tuning.max_delay
    return
  }

  refusals = run.events[(change else 0)..].count(event => event.fact is :abandoned(_, :refused, _))
  timeouts = 100 + job.workstations.size + min(refusals, job.workstations.size.pow(2))
  timeout = tuning.missed_reports * tuning.report_every + 2 * tuning.max_delay
  idle = quiet - run.ticks_calculating(change else 0, since)
  expect timeouts * timeout < idle <= timeouts * timeout + tuning.report_every
}

// Whom the workstation presumed to be down at the end.
fn Run.presumed_down(self, by: StationId) -> Set<StationId> {
  var silent = Set<StationId>()
  for event in @events.filter(each => each.station == by) {
    match event.fact {
      :lost_touch(peer) => silent.add(peer)
      :back_in_touch(peer) => silent.swap_remove(peer)
      :restarted => silent.clear()
      else => {}
    }
  }

  silent
}

// Asks for the root, as its owners would if the `gone` were down and no message were lost. Returns
// the pieces that would have to be solved, each with its owner.
fn Run.lacking(self, setup: Setup, gone: Set<StationId>) -> Map<PieceId, StationId> {
  present = setup.job.station_ids().filter(id => not gone.has(id))
  var lacking = Map<PieceId, StationId>(), wanted: List<PieceId> = [setup.job.root()]
  while wanted.pop() is some(piece) {
    owner = present.first_where(id => id >= setup.plan[piece].owner) else present.first() else break
    if @has_summary(owner, piece) { continue }
    lacking[piece] = owner
    wanted += setup.job.pieces[piece].inputs.filter(input => not @has_summary(owner, input))
  }

  lacking
}

fn check_stall(setup: Setup, faults: Faults, run: Run) {
  job = setup.job
  expect paragraph(run.printed, 0)[0] == "Gave up on {root_name(job)} at tick {run.end}."
  survivors = job.station_ids().filter(id => {
    not faults.crashes.any(crash => crash.station == id and crash.downtime is none)
  })

  check_patience(setup, run, survivors)

  lacking = run.lacking(setup, Set.of(job.station_ids().filter(id => not survivors.has(id))))
  var is_blocked = false

  // Everything that could truly be said.
  var losses = List<Text>(), too_large = List<Text>(), teamless = List<Text>()
  for id: StationId, workstation in job.workstations {
    if not survivors.has(id) {
      losses.push("{workstation.name} is down for good.")
      continue
    }

    // On a bad network, a workstation may have to solve the root for itself.
    lacking_here = run.lacking(setup, run.presumed_down(id))
    for piece_id: PieceId, piece in job.pieces {
      if run.has_summary(id, piece_id) { continue }
      if not piece.inputs.all(input => run.has_summary(id, input)) { continue }
      room = survivors.sum(each => job.workstations[each].memory / piece.row_memory)
      opening = "{workstation.name} can't finish {piece.name}:"
      if room < piece.rows {
        if not lacking.has(piece_id) { continue }
        if lacking[piece_id] == id { is_blocked = true }
        too_large.push(
          "{opening} the workstations that are left can hold {room} of its {piece.rows} rows."
        )
      } else if faults.loss > 40 and run.has_lacked_team(id, piece_id) {
        if not lacking.has(piece_id) and not lacking_here.has(piece_id) { continue }
        teamless.push("{opening} it can't get a team together and keep in touch with it.")
      }
    }
  }

  if faults.loss > 40 and not survivors.is_empty() {
    teamless.push("Summaries were asked for, and never came.")
  }

  reasons = paragraph(run.printed, 2)[1..]
  expect not reasons.is_empty() and losses.all(loss => reasons.has(loss))
  for reason in reasons { expect (losses + too_large + teamless).has(reason) }

  // While they can hear each other, only a lack of memory may stop them.
  lacks_memory = reasons.any(reason => too_large.has(reason))
  if is_blocked or (faults.loss <= 40 and not survivors.is_empty()) { expect lacks_memory }
  if lacks_memory { expect not reasons.any(reason => teamless.has(reason)) }
}

fn check_report(setup: Setup, faults: Faults) {
  run = watch(setup, faults)
  check_workstations(setup.job, run)
  if run.ending == :stalled { check_stall(setup, faults, run) } else { check_path(setup, run) }
}

test "a hopeless run ends in time, and every reason that it gives is true" (seed: u32) {
  var rng = random.new(seed)
  (setup, faults) = samples.random_risky_run(edit rng)
  check_report(setup, faults)
}

test "the report is as true when workstations are avoided" (seed: u32) {
  var rng = random.new(seed)
  (setup, faults) = samples.random_risky_run(edit rng)
  check_report(samples.avoiding_some(edit rng, setup), faults)
}

test "a stall names only what the root lacks, whatever a stand-in has asked for" (seed: u32) {
  var rng = random.new(seed)
  (setup, faults) = samples.random_stand_in_run(edit rng)
  check_report(setup, faults)
}

// Returns a stalled run's reasons, once they've passed the checks above. Each workstation has 100
// memory.
fn reasons_for(
  stations: Size,
  pieces: List<DraftPiece>,
  tuning: Tuning,
  faults: Faults,
) -> List<Text> {
  workstations = ["ash", "birch", "cedar", "elm"][..stations].map(name => station(name, 100))
  setup = Setup(job_of(workstations, pieces), tuning)
  run = watch(setup, faults)
  check_workstations(setup.job, run)
  check_stall(setup, faults, run)
  paragraph(run.printed, 2)[1..]
}

// With heavy loss, workstations keep presuming each other down, and pieces keep changing hands.
const hasty = Tuning { max_delay: 1, missed_reports: 5 }

const no_team = "it can't get a team together and keep in touch with it."

// Cedar delivers `tie` to ash, and both crash. Birch stands in for ash, and asks elm for `tie`,
// which no longer fits. Elm is still stuck on it after ash is back.
test "a piece that only a stand-in wanted isn't named" {
  pieces: List<DraftPiece> = [
    piece("top", 10, 92, ["left", "right", "tie"]),
    piece("left", 10, 64, ["leg"]),
    piece("leg", 400, 149),
    piece("right", 10, 113, ["beam"]),
    piece("beam", 400, 44),
    piece("tie", 400, 12),
  ]

  crashes: List<Crash> = [
    Crash { station: cedar, at: 270, downtime: none },
    Crash { station: ash, at: 270, downtime: 251 },
  ]

  expect reasons_for(4, pieces, Tuning { missed_reports: 5 }, Faults { seed: 306_551, crashes })
    == [
      "cedar is down for good.",
      "ash can't finish leg: the workstations that are left can hold 300 of its 400 rows.",
    ]
}

// Nobody gets past `leg`, so `beam` never has its turn.
test "a piece that doesn't fit is named, though nobody is trying it" {
  pieces: List<DraftPiece> = [
    piece("top", 10, 100, ["leg", "beam"]),
    piece("leg", 150, 1000),
    piece("beam", 250, 50),
  ]
  faults = Faults { loss: 100, crashes: [Crash { station: cedar, at: 0, downtime: none }] }
  expect reasons_for(3, pieces, Tuning { max_delay: 1 }, faults) == [
    "cedar is down for good.",
    "birch can't finish beam: the workstations that are left can hold 200 of its 250 rows.",
  ]
}

// Cedar is failing to get a team for `leg` at the end.
test "where memory is lacking, a bad network isn't blamed as well" {
  pieces: List<DraftPiece> = [piece("top", 250, 300, ["leg"]), piece("leg", 150, 100)]
  faults = Faults { loss: 80, crashes: [Crash { station: birch, at: 100, downtime: none }] }
  expect reasons_for(3, pieces, hasty, faults) == [
    "birch is down for good.",
    "ash can't finish top: the workstations that are left can hold 200 of its 250 rows.",
  ]
}

// Birch ends with an attempt at `top` under way, which is its first since it last took that over.
test "a workstation that has only just begun a piece isn't said to lack a team" {
  pieces: List<DraftPiece> = [piece("top", 150, 300, ["leg"]), piece("leg", 10, 100)]
  expect reasons_for(3, pieces, hasty, Faults { loss: 80 }) == ["ash can't finish top: {no_team}"]
}

// Ash owns both pieces, and has solved `leg`. Birch ends cut off, and solving the root for itself.
test "a lack of helpers is named if the workstation's own view lacks the piece" {
  pieces: List<DraftPiece> = [piece("top", 150, 300, ["leg"]), piece("leg", 150, 50)]
  expect reasons_for(2, pieces, hasty, Faults { loss: 80 })
    == ["ash can't finish top: {no_team}", "birch can't finish leg: {no_team}"]
}

// Ash ends failing to get a team for `beam`, though it knows that birch, who has that, is up.
test "a lack of helpers isn't named if no view lacks the piece" {
  pieces: List<DraftPiece> = [
    piece("top", 250, 50, ["leg"]),
    piece("leg", 10, 300, ["beam", "tie"]),
    piece("beam", 150, 10),
    piece("tie", 10, 100),
  ]

  crashes: List<Crash> = [
    Crash { station: cedar, at: 400, downtime: 20 },
    Crash { station: ash, at: 500, downtime: 300 },
  ]

  expect reasons_for(3, pieces, hasty, Faults { loss: 90, crashes })
    == ["birch can't finish top: {no_team}"]
}

test "a piece that's going well isn't blamed for a stall" {
  // The leaves are being calculated alone at the first of these ticks, and the root by a team at
  // the second.
  (setup, tick) = (Setup(samples.frame()), each(20, 400))
  var simulation = Simulation(setup, Faults {})
  while simulation.now < tick { _ = simulation.step() }
  expect simulation.machines.items.any(machine => not machine.station.calculations.is_empty())
  expect not reasons(simulation).any(reason => reason.contains("can't finish"))
}
