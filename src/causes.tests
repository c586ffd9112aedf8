// A slow model of what held up the root. Where History only reads events, this runs the job again,
// looks at what each owner on the path is doing, and judges every tick by itself.
import random
import ./cause { Cause }
import ./critical_path { Leg }
import ./drafts { job_of, piece, station }
import ./event { Event, Setback }
import ./history { History }
import ./job { Job, PieceId, StationId }
import ./protocol { Tick, Ticket }
import ./samples
import ./search
import ./setup { Setup, Tuning }
import ./simulation { Crash, Faults, Simulation }

// `absent` means that the owner is down, or doesn't take the piece to be its job. `stranded` means
// that no amount of waiting would help, until a workstation comes back. `crowded_out_by_crash`
// means that the room it lacks is down, or is held for an owner that has crashed.
type Doing =
  | absent
  | lacking_inputs
  | waiting_its_turn
  | lacking_room
  | stranded
  | crowded_out_by_crash
  | trying(Ticket)
  | pausing(after: Ticket)

// What was seen of one leg's piece on that leg's workstation.
data Watch {
  doing: Doing = :absent,
  by_tick: List<Doing> = [],
  first_ready: Tick? = none,
  // When it last came onto the agenda, before it was first ready.
  joined: Tick = 0,
}

data Run { setup: read Setup, legs: List<Leg>, events: List<Event>, watches: List<Watch> }

fn Watch.look(self, simulation: Simulation, leg: Leg) -> Doing {
  machine = simulation.machines[leg.station]
  if not machine.is_up() or not machine.station.agenda.has(simulation.setup, leg.piece) {
    return :absent
  }

  inputs = simulation.setup.job.pieces[leg.piece].inputs
  if not inputs.all(input => machine.station.agenda.on_disk.has(input)) { return :lacking_inputs }
  calculation = machine.station.calculations.first_where(each => each.piece == leg.piece)
    else return :waiting_its_turn
  if calculation.ticket() is some(ticket) { return :trying(ticket) }
  if calculation.paused_until() is none { return :lacking_room }
  if not calculation.has_lacked_helpers() { return :waiting_its_turn }
  match @doing {
    :trying(ticket) | :pausing(ticket) => :pausing(ticket)
    else => panic("a pause follows an attempt")
  }
}

// How many of the piece's rows its owner would put in that much of a workstation's room.
fn rows_in(simulation: Simulation, leg: Leg, id: StationId, room: Int) -> Int {
  setup = simulation.setup
  piece = setup.job.pieces[leg.piece]
  if not setup.is_shared(leg.piece, leg.station) { return room / piece.row_memory }
  silent = simulation.machines[leg.station].station.peers.silent
  samples.rows_allowed(setup, piece, silent, id, room)
}

// Deals the piece's rows out to everyone that's up and that its owner would ask.
fn has_rows_left_over(simulation: Simulation, leg: Leg) -> Bool {
  piece = simulation.setup.job.pieces[leg.piece]
  var rows: Int = piece.rows
  for id, machine in simulation.machines {
    if machine.is_down or simulation.machines[leg.station].station.peers.silent.has(id) { continue }
    rows -= rows_in(simulation, leg, id, machine.station.memory.capacity)
  }

  rows > 0
}

// Deals the piece's rows out twice: as things stand, and with what the crashes have taken put back.
fn would_fit_but_for(crashes: [Event], simulation: Simulation, leg: Leg) -> Bool {
  piece = simulation.setup.job.pieces[leg.piece]
  is_shared = simulation.machines[leg.station].station.calculations.any(
    each => each.piece == leg.piece and each.is_shared
  )
  var left_over: Int = piece.rows, would_be_left_over: Int = piece.rows
  for id, machine in simulation.machines {
    if id != leg.station and not is_shared { continue }
    memory = machine.station.memory
    var room: Int = memory.capacity
    if machine.is_up() {
      left_over -= rows_in(simulation, leg, id, memory.room())
      room -= memory.summaries.values().sum()
      for ticket, size in memory.reservations {
        since_asking = crashes.filter(crash => ticket.opened < crash.at <= simulation.now)
        if since_asking.all(crash => crash.station != ticket.owner) { room -= size }
      }
    }

    would_be_left_over -= rows_in(simulation, leg, id, room)
  }

  left_over > 0 and would_be_left_over <= 0
}

fn Watch.update(edit self, simulation: Simulation, leg: Leg, crashes: [Event]) {
  now = simulation.now
  var doing = @look(simulation, leg)
  if doing is :waiting_its_turn | :lacking_room and has_rows_left_over(simulation, leg) {
    doing = :stranded
  } else if doing == :lacking_room and would_fit_but_for(crashes, simulation, leg) {
    doing = :crowded_out_by_crash
  }

  @by_tick.grow_to(now, @doing)
  if @first_ready is none and doing != :absent {
    if @doing == :absent { @joined = now }
    if doing != :lacking_inputs { @first_ready = now }
  }

  @doing = doing
}

fn Run.new(setup: Setup, faults: Faults) -> Run {
  var first = Simulation(setup, faults), history = History(setup.job), events = List<Event>()
  :solved(solver) = first.run(event => events.push(event)) else panic("the run stalled")
  for event in events { history.record(event) }
  legs = critical_path.find(setup, history, solver)

  crashes = events.filter(event => event.fact == :crashed)
  var again = Simulation(setup, faults), watches = List.filled(legs.size, Watch {})
  loop {
    for at, leg in legs { watches[at].update(again, leg, crashes) }
    if again.ending is not none { return Run { setup, legs, events, watches } }
    _ = again.step()
  }
}

fn Run.arrival(self, station: StationId, piece: PieceId) -> Event {
  search.arrival(@events, station, piece) else panic("the workstation never had that summary")
}

fn Run.is_down(self, station: StationId, tick: Tick) -> Bool {
  @events.last_where(event => {
    event.station == station and event.at <= tick and event.fact is :crashed | :restarted
  })?.fact == :crashed
}

// Whether the workstation restarts after `tick`, and by `limit`.
fn Run.comes_back(self, station: StationId, tick: Tick, limit: Tick) -> Bool {
  @events.any(
    event => event.station == station and event.fact == :restarted and tick < event.at <= limit
  )
}

fn Run.is_presumed_down(self, station: StationId, by: StationId, tick: Tick) -> Bool {
  @events.last_where(event => {
    event.station == by and event.at <= tick and match event.fact {
      :lost_touch(peer) | :back_in_touch(peer) => peer == station
      :restarted => true
      else => false
    }
  })?.fact == :lost_touch(station)
}

fn Run.judge_failure(
  self,
  ticket: Ticket,
  setback: Setback,
  culprit: StationId,
  end: Tick,
) -> Cause {
  is_outage = match setback {
    :refused => return :refused
    :unneeded => true
    :unanswered => @is_down(culprit, end) or @comes_back(culprit, ticket.opened, end)
    else => @is_presumed_down(culprit, ticket.owner, end) or @events.any(event => {
      event.station == culprit and event.fact == :crashed and ticket.opened < event.at <= end
    })
  }

  if is_outage { :outage } else { :messages }
}

fn Run.judge_attempt(self, ticket: Ticket, tick: Tick) -> Cause {
  for event in @events {
    if event.station != ticket.owner or event.at < ticket.opened { continue }
    match event.fact {
      :solved(solved, helper) if solved == ticket => return @judge_success(ticket, helper, tick)
      :abandoned(failed, setback, culprit) if failed == ticket =>
        return @judge_failure(ticket, setback, culprit, event.at)
      :crashed if event.at > ticket.opened => return :outage
      else => {}
    }
  }

  panic("the attempt never ended")
}

// Whether one of the team has yet to come back before the attempt can start.
fn Run.awaits_helper(self, ticket: Ticket, tick: Tick) -> Bool {
  start =
    @events.first_where(event => event.fact == :started(ticket)) else panic("it never started")
  @events.any(event => {
    event.fact is :recruiting(each, shares)
      and each == ticket
      and shares.any(share => @comes_back(share.helper, tick, start.at))
  })
}

// Whether a helper that had nothing to read back would still be busy after that many ticks.
fn Run.has_own_work_left(self, ticket: Ticket, helper: StationId, ticks: Int) -> Bool {
  piece = @setup.job.pieces[ticket.piece]
  work_done = ticks * @setup.job.workstations[helper].speed
  @events.any(event => {
    event.fact is :recruiting(each, shares) and each == ticket and shares.any(share => {
      share.helper == helper and work_done * piece.rows < piece.work * (share.end - share.first)
    })
  })
}

// The audit checks the times in a `computed` event.
fn Run.judge_success(self, ticket: Ticket, last_helper: StationId, tick: Tick) -> Cause {
  solved = @arrival(ticket.owner, ticket.piece).at
  report = @events.last_where(event => {
    event.station == last_helper
      and event.at <= solved
      and event.fact is :computed(each, _, _)
      and each == ticket
  }) else panic("the helper never finished")

  :computed(_, queued, began) = report.fact else panic("that's what was looked for")
  if began <= tick < report.at {
    return if @has_own_work_left(ticket, last_helper, tick - began) { :computing } else { :disk }
  }

  if queued <= tick < began { return :queued }
  if @awaits_helper(ticket, tick) { :outage } else { :messages }
}

// Judges a tick from before the piece was first ready.
fn Run.judge_wait(self, at: Int, tick: Tick) -> Cause {
  joined = @watches[at].joined
  if at == 0 {
    owners = @legs.map(leg => @setup.plan[leg.piece].owner)
    was_outage = @events.any(
      event => event.at <= joined and match event.fact {
        :crashed => owners.has(event.station)
        :lost_touch(peer) => owners.has(peer)
        else => false
      }
    )

    return if was_outage { :outage } else { :messages }
  }

  if tick < joined or @awaits_sender(@legs[at].station, @legs[at - 1], tick) {
    :outage
  } else {
    :messages
  }
}

// Whether an outage has yet to end, or to be noticed, before the input can reach the workstation.
fn Run.awaits_sender(self, station: StationId, input: Leg, tick: Tick) -> Bool {
  arrival = @arrival(station, input.piece)
  :received(_, sender) = arrival.fact else return false
  if [input.station, sender].any(each => @comes_back(each, tick, arrival.at)) { return true }

  var asked = @setup.plan[input.piece].owner
  while asked != sender {
    is_given_up_later = @events.any(event => {
      event.station == station
        and event.fact == :lost_touch(asked)
        and tick < event.at <= arrival.at
    })

    if is_given_up_later { return true }
    asked = StationId((Int(asked) + 1) % @setup.job.workstations.size)
  }

  false
}

fn Run.judge(self, at: Int, tick: Tick) -> Cause {
  watch = @watches[at]
  if watch.first_ready is some(ready) and tick < ready { return @judge_wait(at, tick) }
  match watch.by_tick[tick] {
    :absent | :stranded | :crowded_out_by_crash => :outage
    :lacking_inputs => panic("a summary that's on disk stays there")
    :waiting_its_turn => :queued
    :lacking_room => :room
    :trying(ticket) | :pausing(ticket) => @judge_attempt(ticket, tick)
  }
}

// Each leg has to end when its piece is solved, and follow the input that reached its owner last.
fn Run.check_route(self) {
  for at, leg in @legs {
    solved = @arrival(leg.station, leg.piece)
    expect solved.fact is :solved(_, _) and solved.at == leg.end
    if at == 0 { continue }

    var last = @arrival(leg.station, @legs[at - 1].piece)
    inputs = @setup.job.pieces[leg.piece].inputs
    expect inputs.all(input => @arrival(leg.station, input).at <= last.at)
    while last.fact is :received(piece, from) { last = @arrival(from, piece) }
    expect last.station == @legs[at - 1].station
  }
}

fn check_causes(setup: Setup, faults: Faults) {
  run = Run(setup, faults)
  run.check_route()
  var start = 0
  for at, leg in run.legs {
    var ticks = Map.of(Cause.all, cause => (cause, 0))
    for tick in start..leg.end { ticks[run.judge(at, tick)] += 1 }
    expect leg.ticks == ticks
    start = leg.end
  }
}

test "every tick of the path has the cause that the model gives it" (seed: u32) {
  var rng = random.new(seed)
  (setup, faults) = samples.random_run(edit rng)
  check_causes(setup, faults)
}

// Ash is computing `tie` for birch when birch comes back. After birch's second crash, `tie` waits
// on ash from tick 460 until `leg` is solved at 1300.
test "a piece that was dropped in mid-attempt, and taken on again, is queued like any other" {
  job = job_of(
    [station("ash", 100), station("birch", 100)],
    [
      piece("top", 10, 300, ["leg", "tie"]),
      piece("leg", 10, 1000, ["beam"]),
      piece("beam", 10, 300),
      piece("tie", 10, 1000),
    ],
  )

  crashes: List<Crash> = [
    Crash { station: samples.birch, at: 0, downtime: 200 },
    Crash { station: samples.birch, at: 300, downtime: none },
  ]

  (setup, faults) = (Setup(job, Tuning { max_delay: 1 }), Faults { crashes })
  run = Run(setup, faults)
  tie = run.legs[0]
  expect run.events.any(
    each => each.fact is :abandoned(ticket, :unneeded, _) and ticket.piece == tie.piece
  )
  expect tie.ticks[:queued] == 1300 - 460
  check_causes(setup, faults)
}

test "an input is waited for while its dead owner is still being asked" {
  (setup, faults) = samples.asking_a_dead_owner()
  check_causes(setup, faults)
}

// A drawn crash seldom lands in the few ticks that a summary or a request is on its way.
test "the causes are right whichever tick a crash comes in" {
  setup = Setup(samples.fork(each(10, 160)))
  (station, downtime) = (StationId(each(0, 1)), each(1, 12, 45, 250))
  for at in 0..100 {
    check_causes(setup, Faults { crashes: [Crash { station, at, downtime }] })
  }
}

test "the causes are right when a piece on the path is set aside" {
  setup = Setup(Job(samples.lopsided_fork()))
  crash = Crash { station: samples.ash, at: 5, downtime: 200 + 13 * each(0..20) }
  faults = Faults { seed: each(0..3), crashes: [crash] }
  run = Run(setup, faults)
  expect run.events.any(event => event.fact == :set_aside(run.legs[0].piece))
  check_causes(setup, faults)
}

// Birch crashes while ash holds rows of `beam` for it, and `leg` needs every row that there's room
// for.
test "the causes are right when a row would straddle free room and room that's lost" {
  (row_memory, summary) = (each(2..8), each(1..4))
  rows = (200 - summary) / row_memory + 100 / row_memory
  setup = Setup(
    job_of(
      [station("ash", 200), station("birch", 100)],
      [
        piece("top", 10, 10, ["leg", "beam"], summary: summary),
        piece("leg", rows, 600, ["foot"], row_memory, summary),
        piece("beam", 200, 300, summary: summary),
        piece("foot", 10, 10, summary: summary),
      ],
    )
  )

  crash = Crash { station: samples.birch, at: 20, downtime: 10 }
  check_causes(setup, Faults { seed: each(0..3), crashes: [crash] })
}

test "the causes are right when workstations keep losing touch" {
  (setup, faults) = samples.frame_in_doubt(each(0..40))
  check_causes(setup, faults)
}

// Drawn crashes are spread too thinly to leave many reservations behind.
fn check_crashes_in_the_thick(edit rng: random.Rng, setup: Setup, faults: Faults) {
  var calm = Simulation(setup, Faults { ..faults, crashes: [] }), starts = List<Event>()
  _ = calm.run(event => if event.fact is :recruiting(_, shares) and shares.size > 1 {
    starts.push(event)
  })

  start = rng.choice(starts) else return
  crashes = List.filled_by(rng.between(1, 3), at => {
    station = if at == 0 { start.station } else { StationId(rng.below(calm.machines.items.size)) }
    Crash { station, at: start.at + rng.between(1, 40), downtime: rng.between(1, 100) }
  })

  check_causes(setup, Faults { ..faults, crashes })
}

test "the causes are right when workstations crash in the thick of a run" (seed: u32) {
  var rng = random.new(seed)
  (setup, faults) = samples.random_run(edit rng)
  check_crashes_in_the_thick(edit rng, setup, faults)
}

test "the causes are right when workstations are avoided" (seed: u32) {
  var rng = random.new(seed)
  (setup, faults) = samples.random_run(edit rng)
  avoiding = samples.avoiding_some(edit rng, setup)
  check_causes(avoiding, faults)
  check_crashes_in_the_thick(edit rng, avoiding, faults)
}

test "the causes are right when reservations lapse" (seed: u32) {
  var rng = random.new(seed)
  (setup, faults) = samples.random_lapsing_run(edit rng)
  check_causes(setup, faults)

  // This crash is over before the first attempt starts, or else comes in the middle of one.
  crash = Crash { station: StationId(1), at: each(0, rng.below(300)), downtime: 2 }
  check_causes(setup, Faults { ..faults, crashes: [crash] })
}
