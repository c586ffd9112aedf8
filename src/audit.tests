// Checks the rules in NOTES.md on whole runs, as an observer who can look inside every workstation.
import random
import ./audit_shares { ShareAudit }
import ./audit_teams { TeamAudit }
import ./event { Event }
import ./job { PieceId, StationId }
import ./protocol { Envelope, Tick, Ticket }
import ./samples
import ./setup { Setup }
import ./simulation { Faults, Simulation }
import ./team { Share }

data Record {
  shares: List<Share>,
  inputs_in_memory: List<PieceId>,
  started: Tick? = none,
  ended: Tick? = none,
  computed_by: Set<StationId> = Set(),
}

type Audit {
  // How long a reservation may outlive its attempt.
  grace: Int,
  teams: TeamAudit,
  shares: ShareAudit = ShareAudit(),
  attempts: Map<Ticket, Record> = Map(),
  solved: Set<PieceId> = Set(),
  // The summaries that each workstation has solved or been sent.
  held: Set<(StationId, PieceId)> = Set(),
  last_crash: Map<StationId, Tick> = Map(),
  busy_until: Map<StationId, Tick> = Map(),
  peaks: Map<StationId, Int> = Map(),
}

fn Audit.has_crashed_since(self, id: StationId, time: Tick) -> Bool {
  @last_crash.get(id) is some(at) and at >= time
}

fn Audit.observe(edit self, simulation: Simulation, event: Event) {
  Event { at, station, fact } = event
  match fact {
    :recruiting(ticket, shares) => {
      expect not @attempts.has(ticket)
      expect Set.of(shares.map(share => share.helper)).size == shares.size
      rows = shares.flat_map(share => List.filled_by(share.end - share.first, i => share.first + i))
      expect rows == List.filled_by(simulation.setup.job.pieces[ticket.piece].rows, i => i)
      in_memory = simulation.machines[station].station.memory.summaries
      inputs = simulation.setup.job.pieces[ticket.piece].inputs
      @attempts[ticket] = Record {
        shares,
        inputs_in_memory: inputs.filter(each => in_memory.has(each)),
      }
    }
    :started(ticket) => @observe_start(simulation, ticket)
    :computed(ticket, _, since) => {
      edit record = @attempts[ticket]
      expect record.started is some(start) and start <= since
      expect not record.computed_by.has(station) or @last_crash.has(station)
      record.computed_by.add(station)
      expect (@busy_until.put(station, at) else 0) <= since
    }
    :solved(ticket, _) => {
      edit record = @attempts[ticket]
      expect record.ended is none and record.shares.all(each => record.computed_by.has(each.helper))
      record.ended = at
      @solved.add(ticket.piece)
      @held.add((station, ticket.piece))
    }
    :received(piece, from) => {
      expect @held.has((from, piece))
      @held.add((station, piece))
    }
    :short_of_room(piece) => for ticket, record in @attempts {
      if ticket.owner == station and ticket.piece == piece { expect record.ended is not none }
    }
    :abandoned(ticket, _, _) => @attempts[ticket].ended = at
    :crashed => {
      @last_crash[station] = at
      for ticket in @attempts.keys().filter(each => each.owner == station) {
        if @attempts[ticket].ended is none { @attempts[ticket].ended = at }
      }
    }
    else => {}
  }
}

fn Audit.observe_start(edit self, simulation: Simulation, ticket: Ticket) {
  piece = simulation.setup.job.pieces[ticket.piece]
  expect piece.inputs.all(input => @held.has((ticket.owner, input)))
  for share in @attempts[ticket].shares {
    // No owner can know of a crash that came after the grant was sent.
    if @has_crashed_since(share.helper, ticket.opened) { continue }
    reserved = simulation.machines[share.helper].station.memory.reservations.get(ticket)
    expect reserved == (share.end - share.first) * piece.row_memory
  }

  @attempts[ticket].started = simulation.now
}

fn Audit.inspect_memory(edit self, simulation: Simulation) {
  for id in simulation.setup.job.station_ids() {
    machine = simulation.machines[id]
    if not machine.is_up() { continue }
    memory = machine.station.memory
    used = memory.reservations.values().sum() + memory.summaries.values().sum()
    expect used <= simulation.setup.job.workstations[id].memory
    @peaks[id] = max(@peaks.get(id) else 0, used)
    expect machine.peak() == @peaks[id]
    for ticket, _ in memory.reservations {
      if @attempts[ticket].ended is some(end) { expect simulation.now <= end + @grace }
    }

    @inspect_summaries(simulation, id)
  }
}

// A peak is only honest if summaries count in full while they're used, and no longer.
fn Audit.inspect_summaries(self, simulation: Simulation, id: StationId) {
  station = simulation.machines[id].station
  for piece, size in station.memory.summaries {
    expect @held.has((id, piece)) and size == simulation.setup.job.pieces[piece].summary
    expect simulation.setup.job.pieces[piece].parent is some(parent)
      and station.agenda.has(simulation.setup, parent)
  }

  for calculation in station.calculations {
    expect not @held.has((id, calculation.piece))
    ticket = calculation.ticket() else continue
    expect @attempts[ticket].inputs_in_memory.all(input => station.memory.summaries.has(input))
  }
}

// The message that's about to be delivered. If a crash or a restart comes first, it's seen again.
pub fn arriving(simulation: Simulation) -> Envelope? {
  if simulation.network.next_arrival() != simulation.now { return none }
  var network = copy simulation.network
  envelope = try network.deliver(simulation.now)
  if simulation.machines[envelope.to].is_up() { envelope } else { none }
}

fn Audit.step(edit self, edit simulation: Simulation) {
  if arriving(simulation) is some(envelope) {
    @teams.deliver(simulation.now, envelope)
    @shares.deliver(simulation, envelope)
  }

  events = simulation.step()
  for event in events { @observe(simulation, event) }
  @teams.observe(simulation, events)
  @shares.observe(simulation, events)
  @inspect_memory(simulation)
}

fn audit_run(setup: Setup, faults: Faults) {
  tuning = setup.tuning
  time_to_lapse = tuning.max_delay + tuning.silence() + tuning.report_every
  is_reliable = faults.loss == 0 and faults.crashes.is_empty()
  grace = if is_reliable { tuning.max_delay } else { time_to_lapse }
  var audit = Audit { grace, teams: TeamAudit(setup) }
  var simulation = Simulation(setup, faults)
  while simulation.ending is none { audit.step(edit simulation) }
  expect simulation.ending is some(:solved(_)) and audit.solved.size == setup.job.pieces.size

  // Carry on for long enough that a reservation which was left behind would be caught.
  end = simulation.now + time_to_lapse
  while simulation.now <= end { audit.step(edit simulation) }
}

test "the rules hold for any tree, tuning, loss and crashes" (seed: u32) {
  var rng = random.new(seed)
  (setup, faults) = samples.random_run(edit rng)
  audit_run(setup, faults)
}

test "the rules hold, and the root is solved, whoever is avoided" (seed: u32) {
  var rng = random.new(seed)
  (setup, faults) = samples.random_run(edit rng)
  audit_run(samples.avoiding_some(edit rng, setup), faults)
}

test "the rules hold when a piece is long, and crashes come late" (seed: u32) {
  var rng = random.new(seed)
  (setup, faults) = samples.random_long_run(edit rng)
  audit_run(setup, faults)
}

test "the rules hold for the frame, whoever crashes and whenever" {
  setup = Setup(samples.frame())
  crash = simulation.Crash {
    station: StationId(each(0..4)),
    at: 20 * each(0..20),
    downtime: each(1, 250),
  }

  audit_run(setup, Faults { crashes: [crash] })
}

test "the rules hold when workstations keep losing touch" {
  (setup, faults) = samples.frame_in_doubt(each(0..20))
  audit_run(setup, faults)
}
