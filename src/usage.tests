// A slow model of --usage. Where Usage only reads events, this looks inside every workstation, and
// judges every tick by itself. It learns whose turn it is to be computed from the audit of shares.
import random
import ./audit
import ./audit_shares { ShareAudit }
import ./drafts { job_of, piece, station }
import ./event { Detail }
import ./job { Amount, PieceId }
import ./memory { Memory }
import ./narration { Narrator }
import ./protocol { Tick, Ticket }
import ./report { Report }
import ./samples
import ./search { paragraph }
import ./setup { Setup, Tuning }
import ./simulation { Crash, Faults, Machine, Simulation }

// How a workstation stood at the end of a tick.
data Sight { is_down: Bool, computing: Ticket?, has_reservation: Bool, has_piece_ready: Bool }

// A copy of a workstation's memory, from the first step that left it at its fullest.
data Fullest { memory: Memory, at: Tick }

data Run {
  job: read Job,
  printed: Text = "",
  path: List<Leg>? = none,
  events: List<Event> = [],
  by_tick: SideTable<StationId, List<Sight>>,
  fullest: Map<StationId, Fullest> = Map(),
}

fn look(simulation: Simulation, shares: ShareAudit, id: StationId) -> Sight {
  machine = simulation.machines[id]
  agenda = machine.station.agenda
  var has_piece_ready = false
  for piece_id: PieceId, piece in simulation.setup.job.pieces {
    if agenda.has(simulation.setup, piece_id)
        and piece.inputs.all(input => agenda.on_disk.has(input)) {
      has_piece_ready = true
    }
  }

  Sight {
    is_down: machine.is_down,
    computing: shares.computing(id),
    has_reservation: machine.station.memory.reservations.size > 0,
    has_piece_ready,
  }
}

fn contents(machine: Machine) -> Map<Item, Amount> {
  var items = Map<Item, Amount>()
  if machine.is_down { return items }
  for ticket, size in machine.station.memory.reservations { items[:rows(ticket)] = size }
  for piece, size in machine.station.memory.summaries { items[:summary(piece)] = size }
  items
}

// The machine's peak is the one that the report gives.
fn Run.watch_memory(edit self, id: StationId, machine: Machine, now: Tick) {
  if machine.peak() == (@fullest.get(id)?.memory.peak else 0) { return }
  expect contents(machine).values().sum() == machine.peak()
  @fullest[id] = Fullest { memory: machine.station.memory, at: now }
}

// With little patience, a hopeless run has few enough ticks to judge each one.
const patience = 4

fn Run.new(setup: Setup, faults: Faults) -> Run {
  job = setup.job
  var simulation = Simulation(setup, faults, patience, :detailed), usage = Usage(job)
  var shares = ShareAudit(), report = Report(job)
  var run = Run { job, by_tick: SideTable.filled(job.workstations, List<Sight>()) }
  loop {
    if audit.arriving(simulation) is some(envelope) { shares.deliver(simulation, envelope) }
    events = simulation.step()
    shares.observe(simulation, events)
    for event in events {
      usage.record(event)
      report.record(event)
    }

    run.events += events

    for id, machine in simulation.machines {
      run.watch_memory(id, machine, simulation.now)
      expect usage.holdings[id].held == contents(machine)
    }

    // A step that moves the clock does nothing else.
    for id in job.station_ids() {
      if run.by_tick[id].size == simulation.now { continue }
      run.by_tick[id].grow_to(simulation.now, look(simulation, shares, id))
    }

    ending = simulation.ending else continue
    run.path = report.conclude(simulation, ending).path
    run.printed = usage.render(simulation.now, run.path)
    return run
  }
}

// The attempts that solved a piece which no later one did.
fn Run.last_solutions(self) -> List<Ticket> {
  var tickets = List<Ticket>()
  for event in reverse @events {
    :solved(ticket, _) = event.fact else continue
    if tickets.all(later => later.piece != ticket.piece) { tickets.push(ticket) }
  }

  tickets
}

fn judge(sight: Sight, id: StationId, last_solutions: [Ticket]) -> Str {
  if sight.is_down { return "Down" }
  if sight.computing is some(ticket) {
    if not last_solutions.has(ticket) { return "Wasted" }
    return if ticket.owner == id { "Own" } else { "Helping" }
  }

  if sight.has_reservation or sight.has_piece_ready { "Waiting" } else { "Idle" }
}

// The event in which the share that times a leg was finished. The audit checks the times in it.
fn Run.timing_share(self, leg: Leg) -> Event {
  for position, event in @events {
    :solved(ticket, helper) = event.fact else continue
    if ticket.piece != leg.piece or event.station != leg.station { continue }
    return @events[..position].last_where(earlier => {
      earlier.station == helper and earlier.fact is :computed(each, _, _) and each == ticket
    }) else panic("the helper never finished")
  }

  panic("the leg's piece was never solved")
}

// A workstation paces every tick from when a timing share is started there until it's finished.
// The legs' causes have a model of their own.
fn Run.paced(self, legs: [Leg]) -> SideTable<StationId, Int> {
  var paced = SideTable<StationId, Int>.filled(@job.workstations, 0)
  for leg in legs {
    share = @timing_share(leg)
    :computed(ticket, started, _) = share.fact else panic("that's what was looked for")
    var queued = leg.ticks[:queued]
    for tick in started..share.at {
      paced[share.station] += 1
      if @by_tick[share.station][tick].computing != ticket { queued -= 1 }
    }

    expect queued >= 0
    paced[leg.station] += queued
  }

  expect paced.items.sum()
    == legs.sum(leg => leg.ticks[:computing] + leg.ticks[:disk] + leg.ticks[:queued])
  paced
}

fn Run.check_time(self) {
  headings = ["Own", "Helping", "Wasted", "Waiting", "Idle", "Down"]
  last_solutions = @last_solutions()
  var expected: List<Text> = ["Time of {headings.join(" ")}"]
  for id: StationId, workstation in @job.workstations {
    verdicts = @by_tick[id].map(sight => judge(sight, id, last_solutions))
    counts = headings.map(heading => "{verdicts.count(verdict => verdict == heading)}")
    expected.push("{workstation.name} {counts.join(" ")}")
  }

  if @path is some(legs) {
    expected[0] += " Paced"
    for at, ticks in @paced(legs).items { expected[at + 1] += " {ticks}" }
  }

  expect paragraph(@printed, 0) == expected
}

fn Fullest.row(self, job: Job) -> Text {
  (reservations, summaries) = (@memory.reservations, @memory.summaries)
  largest = (reservations.values() + summaries.values()).max() else panic("it held something")
  var kind = "rows"
  var pieces = reservations.keys()
    .filter(ticket => reservations[ticket] == largest)
    .map(ticket => ticket.piece)
  if pieces.is_empty() {
    kind = "summary"
    pieces = summaries.keys().filter(piece => summaries[piece] == largest)
  }

  name = pieces.map(piece => job.pieces[piece].name).sorted()[0]
  "{kind} of {name} {largest} {@memory.reserved} {@memory.in_summaries} {@at}"
}

fn Run.check_peaks(self) {
  var expected: List<Text> = ["Peak of Largest item Its size Reserved Summaries At tick"]
  for id: StationId, workstation in @job.workstations {
    row = if @fullest.get(id) is some(fullest) { fullest.row(@job) } else { "nothing 0 0 0 0" }
    expected.push("{workstation.name} {row}")
  }

  expect paragraph(@printed, 1) == expected
}

fn Run.check_closing_lines(self) {
  var work_left = @job.pieces.sum(piece => piece.work), tick = 0
  while work_left > 0 {
    for workstation in @job.workstations { work_left -= workstation.speed }
    tick += 1
  }

  var expected: List<Text> = ["Spread evenly, the work would end at tick {tick}."]
  if @path is some(legs) {
    paced = @paced(legs)
    leaders = @job.station_ids().filter(id => paced.items.all(ticks => ticks <= paced[id]))
    expected.push("The pace was set most by {@job.workstations[leaders[0]].name}.")
  }

  expect paragraph(@printed, 2) == expected
}

fn Run.check_all(self) {
  @check_time()
  @check_peaks()
  @check_closing_lines()
}

fn check_usage(setup: Setup, faults: Faults) { Run(setup, faults).check_all() }

test "the usage is the model's, whether a run is solved or given up on" (seed: u32) {
  (setup, faults) = samples.draw_run(seed, each(false, true))
  check_usage(setup, faults)
}

test "the usage is the model's when workstations are avoided" (seed: u32) {
  var rng = random.new(seed)
  (setup, faults) = samples.random_risky_run(edit rng)
  check_usage(samples.avoiding_some(edit rng, setup), faults)
}

test "the usage is right when pieces are dropped, and solved twice" {
  (setup, faults) = samples.frame_in_doubt(each(0..20))
  check_usage(setup, faults)
}

test "the usage is right whichever tick a crash comes in" {
  setup = Setup(samples.fork(each(10, 160)))
  (station, downtime) = (StationId(each(0, 1)), each(1, 12, 250))
  for at in 0..100 {
    check_usage(setup, Faults { crashes: [Crash { station, at, downtime }] })
  }
}

test "the usage is right when a piece is set aside" {
  crash = Crash { station: samples.ash, at: 5, downtime: each(400, none) }
  check_usage(Setup(Job(samples.lopsided_fork())), Faults { crashes: [crash] })
}

// Requests are repeated far more often than they arrive, so some are still on their way when birch
// has finished its share, crashed and come back.
test "the usage is right when a helper computes its share twice for one attempt" {
  job = job_of([station("ash", 10), station("birch", 10)], [piece("top", 20, 4)])
  setup = Setup(job, Tuning { report_every: 1, max_delay: 40 })
  var repeats = 0
  for seed in 0..5 {
    for at in 20..60 {
      crash = Crash { station: samples.birch, at, downtime: 1 }
      run = Run(setup, Faults { seed, crashes: [crash] })
      run.check_all()
      solution = run.last_solutions()[0]
      shares = run.events.count(event => event.fact is :computed(each, _, _) and each == solution)
      if shares > 2 { repeats += 1 }
    }
  }

  expect repeats > 0
}

test "the earlier workstation wins a tie for the pace" {
  expect closing_lines(samples.frame(), Paced { items: [1, 7, 7, 0] }).ends_with(" by birch.\n")
}

// The trace and the report.
fn printout(setup: Setup, faults: Faults, detail: Detail) -> List<Text> {
  var simulation = Simulation(setup, faults, patience, detail)
  var narrator = Narrator(setup), report = Report(setup.job), lines = List<Text>()
  ending = simulation.run(event => {
    narrator.tell(event, line => lines.push(line))
    report.record(event)
  })

  lines + [report.conclude(simulation, ending).text]
}

test "a detailed run has the same trace and report" (seed: u32) {
  (setup, faults) = samples.draw_run(seed, each(false, true))
  expect printout(setup, faults, :detailed) == printout(setup, faults, :basic)
}
