// Jobs that several modules' tests use.
import random
import ./drafts { alike, job_of, piece, station }
import ./job { Amount, Draft, DraftPiece, Job, Piece, StationId }
import ./setup { Setup, Tuning }
import ./simulation { Crash, Faults, Simulation }

pub const frame_json: Str = embed "../examples/frame.json"
pub const truss_json: Str = embed "../examples/truss.json"

pub const ash = StationId(0)
pub const birch = StationId(1)
pub const cedar = StationId(2)
pub const elm = StationId(3)

pub fn frame() -> Job { Job.parse(frame_json) }

// The frame on a network so bad that workstations keep presuming each other down, and so take
// pieces over and drop them again.
pub fn frame_in_doubt(seed: Int) -> (Setup, Faults) {
  (
    Setup(frame(), Tuning { report_every: 4, max_delay: 2, missed_reports: 5 }),
    Faults { seed, loss: 45 },
  )
}

// Ash solves `a` and the root, and birch solves `b`. A leaf needs both of them if it has over 100
// rows.
pub fn fork(rows: Amount) -> Job {
  job_of(
    [station("ash", 100), station("birch", 100)],
    [piece("a", rows, 40), piece("b", rows, 40), piece("top", 1, 5, ["a", "b"])],
  )
}

// Birch owns `leg`, which needs both workstations. If ash is down for long, birch takes over
// `beam`, and sets `leg` aside for it.
pub fn lopsided_fork() -> Draft {
  Draft {
    workstations: [station("ash", 100), station("birch", 100)],
    pieces: [
      piece("top", 10, 300, ["beam", "leg"]),
      piece("beam", 50, 300),
      piece("leg", 200, 100),
    ],
  }
}

// Birch owns `beam`, and is down from the start. Cedar solves it instead, while ash is down. Once
// it's back, ash asks birch for `beam` again, until it gives up on birch at tick 620.
pub fn asking_a_dead_owner() -> (Setup, Faults) {
  job = job_of(
    [station("ash", 100), station("birch", 100), station("cedar", 100)],
    [piece("top", 10, 10, ["leg", "beam"]), piece("leg", 10, 100), piece("beam", 10, 100)],
  )

  crashes: List<Crash> = [
    Crash { station: birch, at: 0, downtime: none },
    Crash { station: ash, at: 250, downtime: 200 },
  ]

  (Setup(job, Tuning { max_delay: 1 }), Faults { crashes })
}

// A tree of any shape on uneven workstations. Some pieces need all the memory that the
// `survivors` from w0 up have, and some summaries are too large for any one of them.
pub fn random_job(edit rng: random.Rng, stations: Size, survivors: Size) -> Job {
  var workstations = List.filled_by(stations, at => {
    station("w{at}", memory: rng.between(10, 200), speed: rng.between(1, 4))
  })

  var pieces = List<DraftPiece>()
  for at in 0..rng.between(1, 24) {
    row_memory = rng.between(1, 10)
    most_rows = workstations[..survivors].sum(each => each.memory / row_memory)
    rows = match rng.below(6) {
      0 => most_rows
      1 => rng.between(1, most_rows)
      else => rng.between(1, most_rows.ceil_div(survivors * 2))
    }

    if at > 0 { pieces[rng.below(at)].inputs.push("p{at}") }
    (work, summary) = (rng.between(1, 150), rng.between(1, 120))
    pieces.push(piece("p{at}", rows, work, [], row_memory, summary))
  }

  rng.shuffle(edit workstations)
  job_of(workstations, pieces)
}

// A run that ought to finish: anyone may crash, but the survivors always come back.
pub fn random_run(edit rng: random.Rng) -> (Setup, Faults) {
  stations = rng.between(1, 6)
  survivors = rng.between(1, stations)
  job = random_job(edit rng, stations, survivors)
  var crashes = List<Crash>()
  for _ in 0..rng.below(6) {
    number = rng.below(stations)
    station = job.find_station("w{number}") else panic("random_job names them so")
    longest = if rng.chance(0.5) { 5 } else { 500 }
    downtime: Amount? = if number < survivors { rng.between(1, longest) } else { none }
    crashes.push(Crash { station, at: rng.below(600), downtime })
  }

  tuning = random_tuning(edit rng)
  (Setup(job, tuning), Faults { seed: rng.below(1_000_000), loss: 10 * rng.below(5), crashes })
}

// A run that may be hopeless: anyone may crash for good, and any share of the messages may be lost.
pub fn random_risky_run(edit rng: random.Rng) -> (Setup, Faults) {
  stations = rng.between(1, 4)
  job = random_job(edit rng, stations, stations)
  crashes = List.filled_by(rng.below(4), _ => {
    downtime: Amount? = if rng.chance(0.3) { rng.between(1, 500) } else { none }
    Crash { station: StationId(rng.below(stations)), at: rng.below(600), downtime }
  })

  loss = [0, 0, 20, 40, 70, 90, 100][rng.below(7)]
  (Setup(job, random_tuning(edit rng)), Faults { seed: rng.below(1_000_000), loss, crashes })
}

// A run that ought to finish, or one that may well not.
pub fn draw_run(seed: Int, is_risky: Bool) -> (Setup, Faults) {
  var rng = random.new(seed)
  if is_risky { random_risky_run(edit rng) } else { random_run(edit rng) }
}

// A run that's often hopeless. A workstation crashes for good just after it delivers a summary, and
// the one that got it is down for long enough that a stand-in asks for it again.
pub fn random_stand_in_run(edit rng: random.Rng) -> (Setup, Faults) {
  workstations = alike(rng.between(3, 4), memory: 10)
  var pieces = List<DraftPiece>()
  for at in 0..rng.between(6, 12) {
    // The pieces below the first three are leaves, and most of those need everyone.
    rows = if at >= 3 and rng.chance(0.8) { 10 * workstations.size } else { 1 }
    if at > 0 { pieces[rng.below(min(at, 3))].inputs.push("p{at}") }
    work = rng.between(1, 150)
    pieces.push(piece("p{at}", rows, work))
  }

  setup = Setup(job_of(workstations, pieces), Tuning { missed_reports: 5 })
  calm = Faults { seed: rng.below(1_000_000), loss: [0, 0, 20, 40][rng.below(4)] }
  var simulation = Simulation(setup, calm), choices = List<List<Crash>>()
  _ = simulation.run(event => if event.fact is :received(_, from) {
    at = event.at + 1
    choices.push([
      Crash { station: from, at, downtime: none },
      Crash { station: event.station, at, downtime: rng.between(100, 600) },
    ])
  })

  (setup, Faults { ..calm, crashes: rng.choice(choices) else [] })
}

// The same run with some workstations avoided, which may be none or all of them.
pub fn avoiding_some(edit rng: random.Rng, setup: Setup) -> Setup {
  avoided = setup.job.station_ids().filter(_ => rng.chance(0.4))
  Setup(setup.job, setup.tuning, Set.of(avoided))
}

// A slow model of how many of a shared piece's rows a workstation may take, out of those that it
// has room for. An avoided one only gets what's left once everyone ahead of it has been filled.
pub fn rows_allowed(
  setup: Setup,
  piece: Piece,
  silent: Set<StationId>,
  id: StationId,
  room: Int,
) -> Int {
  if not setup.roster.is_avoided(id) { return room / piece.row_memory }
  memory = setup.job.workstations[id].memory
  var left_over: Int = piece.rows
  for other: StationId, workstation in setup.job.workstations {
    is_ahead = not setup.roster.is_avoided(other) or (-workstation.memory, other) < (-memory, id)
    if is_ahead and not silent.has(other) { left_over -= workstation.memory / piece.row_memory }
  }

  min(room / piece.row_memory, max(left_over, 0))
}

fn random_tuning(edit rng: random.Rng) -> Tuning {
  Tuning {
    report_every: rng.between(2, 20),
    max_delay: rng.between(1, 20),
    missed_reports: rng.between(5, 16),
    rows_per_helper: rng.between(1, 40),
  }
}

// A run that ought to finish, with one piece that takes hundreds of timeouts. Any workstation can
// hold it, and all but the last crash for good.
pub fn random_long_run(edit rng: random.Rng) -> (Setup, Faults) {
  workstations = alike(rng.between(2, 3), memory: 10)
  (rows, work) = (rng.between(1, 9), rng.between(5000, 10_000))
  root = piece("p0", rows, work)
  crashes = List.filled_by(workstations.size - 1, at => {
    Crash { station: StationId(at), at: rng.below(work), downtime: none }
  })

  tuning = Tuning { report_every: 4, max_delay: 1, missed_reports: 5, rows_per_helper: 7 }
  (Setup(job_of(workstations, [root]), tuning), Faults { crashes })
}

// A run with no crashes, whose shared piece lasts for dozens of timeouts. It loses enough messages
// that a reservation often lapses, and about as often a workstation is presumed down.
pub fn random_lapsing_run(edit rng: random.Rng) -> (Setup, Faults) {
  workstations = alike(2, memory: 10)
  root = piece("p0", 12, rng.between(200, 600))
  tuning = Tuning { report_every: 4, max_delay: 1, missed_reports: 5 }
  faults = Faults { seed: rng.below(1_000_000), loss: rng.between(30, 45) }
  (Setup(job_of(workstations, [root]), tuning), faults)
}

// Quick leaves under one root, on workstations that each have the memory for one row.
fn star(stations: Size, leaves: Size, rows: Amount) -> Job {
  pieces = List.filled_by(leaves, at => piece("p{at}", rows, summary: 2))
  root = piece("top", inputs: pieces.map(leaf => leaf.name), summary: 2)
  job_of(alike(stations, memory: 1, speed: 1_000_000), pieces + [root])
}

// A run with no faults, in which every owner needs most of the memory at once.
pub fn random_crowded_run(edit rng: random.Rng) -> (Setup, Faults) {
  stations = rng.between(2, 16)
  job = star(stations, stations, rng.between(stations / 2 + 1, stations))
  (Setup(job, random_tuning(edit rng)), Faults { seed: rng.below(1_000_000) })
}

// A run whose root has thousands of inputs. Its two workstations take turns to be down, too briefly
// to be presumed so, and lose the summaries and requests that were on their way.
pub fn random_wide_run(edit rng: random.Rng) -> (Setup, Faults) {
  (leaves, downtime) = (rng.between(1000, 4000), rng.between(1000, 3000))
  crashes: List<Crash> = [
    Crash { station: StationId(0), at: 6, downtime },
    Crash { station: StationId(1), at: downtime, downtime: 20 },
  ]

  tuning = Tuning { report_every: 1000, missed_reports: rng.between(5, 8) }
  (Setup(star(2, leaves, 1), tuning), Faults { seed: rng.below(1_000_000), crashes })
}
