// Runs the workstations on a simulated network and clock. The same seed gives the same run.
import random
import ./event { Activity, Detail, Event, Room }
import ./job { Amount, PieceId, StationId }
import ./network { Network, Percent }
import ./protocol { Tick }
import ./setup { Setup }
import ./station { Station }
import ./turn { Turn }
import ./watchdog { Watchdog }

// This leaves the workstations room to add any timeout, pause or calculation to the time.
pub const last_tick = 1_000_000_000_000_000_000

// With no downtime, the workstation never comes back.
pub data Crash { station: StationId, at: Size, downtime: Amount? }
pub data Faults { seed: Int = 1, loss: Percent = 0, crashes: List<Crash> = [] }

pub type Ending = solved(by: StationId) | stalled | out_of_time

// While it's down, `station` is only kept for its disk and its peak.
pub data Machine { station: Station, is_down: Bool = false, earlier_peak: Int = 0 }

pub fn Machine.is_up(self) -> Bool { not @is_down }

pub fn Machine.peak(self) -> Int { max(@earlier_peak, @station.memory.peak) }

fn Machine.alarm(self) -> Tick? {
  if @is_up() { @station.alarm() } else { none }
}

fn Machine.is_due(self, now: Tick) -> Bool { @alarm() is some(alarm) and alarm <= now }

data Switch { at: Tick, is_on: Bool, station: StationId }

pub type Simulation {
  pub readonly setup: read Setup,
  pub readonly machines: SideTable<StationId, Machine> = SideTable(),
  pub readonly network: Network,
  pub readonly now: Tick = 0,
  pub readonly ending: Ending? = none,
  // The next one is last.
  switches: List<Switch>,
  rng: random.Rng,
  events: List<Event> = [],
  watchdog: Watchdog,
  last_crashes: Map<StationId, Tick> = Map(),
  detail: Detail,
  // What observers were last told.
  rooms: SideTable<StationId, Room>,
  activities: SideTable<StationId, Activity>,
}
  claim @now <= last_tick

// The larger `patience` is, the longer it carries on with a run that's getting nowhere.
pub fn Simulation.new(
  setup: Setup,
  faults: Faults,
  patience: Size = 100,
  detail: Detail = :basic,
) -> Simulation {
  var rng = random.new(faults.seed)
  network = Network(faults.loss, setup.tuning.max_delay, rng.next())
  switches = schedule(faults.crashes)
  watchdog = Watchdog(setup, patience)
  rooms = SideTable<StationId, Room>.filled(setup.job.workstations, Room {})
  activities = SideTable<StationId, Activity>.filled(setup.job.workstations, :idle)
  var simulation = Simulation { setup, network, switches, rng, watchdog, detail, rooms, activities }
  for id in setup.job.station_ids() {
    station = simulation.boot(id, Set())
    simulation.machines.push(Machine { station })
  }

  simulation
}

pub fn Simulation.run(edit self, observe: fn(Event)) -> Ending {
  loop {
    for event in @step() { observe(event) }
    if @ending is some(ending) { return ending }
  }
}

// Lets one thing happen, or else moves the clock on to when something will.
pub fn Simulation.step(edit self) -> List<Event> {
  if @switches.last() is some(switch) and switch.at <= @now {
    @switches.pop()
    if switch.is_on { @restart(switch.station) } else { @crash(switch.station) }
  } else if @network.deliver(@now) is some(envelope) {
    @act(
      envelope.to,
      (station, turn) => station.receive(edit turn, envelope.from, envelope.message),
    )
  } else if @machines.items.find_where(machine => machine.is_due(@now)) is some(at) {
    @act(StationId(at), (station, turn) => station.wake(edit turn))
  } else {
    @move_clock()
  }

  for event in @events { @watchdog.observe(event) }
  replace(edit @events, [])
}

// Crashes that overlap or touch are one outage. Only the switches that change something are kept,
// so that a run never waits for a restart of a workstation that's down for good.
fn schedule(crashes: [Crash]) -> List<Switch> {
  var switches = List<Switch>()
  for Crash { station, at, downtime } in crashes {
    switches.push(Switch { at, is_on: false, station })
    if downtime is some(ticks) {
      switches.push(Switch { at: at + ticks, is_on: true, station })
    }
  }

  var open_crashes = Map<StationId, Int>(), changes = List<Switch>()
  for switch in switches.sorted_by(each => (each.at, each.is_on)) {
    edit count = open_crashes.get_or_insert(switch.station, 0)
    was_up = count == 0
    count += if switch.is_on { -1 } else { 1 }
    if was_up or count == 0 { changes.push(switch) }
  }

  changes.reversed()
}

fn Simulation.move_clock(edit self) {
  var times = @machines.items.filter_map(machine => machine.alarm())
  if @network.next_arrival() is some(arrival) { times.push(arrival) }
  if @switches.last() is some(switch) { times.push(switch.at) }
  if times.min() is some(next) {
    if next > last_tick {
      if @ending is none { @ending = :out_of_time }
      return
    }

    @watchdog.wait(next - @now)
    @now = next
  }

  is_stuck = times.is_empty() or @watchdog.has_lost_hope()
  if is_stuck and @ending is none and not @switches.any(switch => switch.is_on) {
    @ending = :stalled
  }
}

fn Simulation.crash(edit self, id: StationId) {
  @events.push(Event { at: @now, station: id, fact: :crashed })
  @machines[id].is_down = true
  @last_crashes[id] = @now
  for each in @setup.job.station_ids() { @measure_room(each) }
  @watch_activity(id)
}

fn Simulation.restart(edit self, id: StationId) {
  @events.push(Event { at: @now, station: id, fact: :restarted })
  station = @boot(id, @machines[id].station.agenda.on_disk)
  @machines[id] = Machine { station, earlier_peak: @machines[id].peak() }
  @measure_room(id)
  @watch_activity(id)
}

fn Simulation.boot(edit self, id: StationId, take on_disk: Set<PieceId>) -> Station {
  var turn = Turn { setup: @setup, me: id, now: @now, detail: @detail }
  station = Station(edit turn, on_disk, @rng.next())
  @carry_out(turn)
  station
}

fn Simulation.act(edit self, id: StationId, action: fn(edit Station, edit Turn)) {
  if not @machines[id].is_up() { return }
  var turn = Turn { setup: @setup, me: id, now: @now, detail: @detail }
  action(edit @machines[id].station, edit turn)
  @carry_out(turn)
  @measure_room(id)
  @watch_activity(id)
}

fn Simulation.carry_out(edit self, turn: Turn) {
  for event in turn.events {
    @events.push(event)
    :solved(ticket, _) = event.fact else continue
    if ticket.piece == @setup.job.root() and @ending is none { @ending = :solved(turn.me) }
  }

  for envelope in turn.outbox {
    if @network.send(@now, envelope) { continue }
    @events.push(Event {
      at: @now,
      station: turn.me,
      fact: :message_lost(envelope.message, envelope.to),
    })
  }
}

fn Simulation.watch_activity(edit self, id: StationId) {
  if @detail == :basic { return }
  activity: Activity = if @machines[id].is_down { :down } else { @machines[id].station.activity() }
  if replace(edit @activities[id], activity) != activity {
    @events.push(Event { at: @now, station: id, fact: :activity_changed(activity) })
  }
}

// Until someone crashes, no room can be lost, so there's no need to keep track of it.
fn Simulation.measure_room(edit self, id: StationId) {
  if @last_crashes.is_empty() { return }
  room = @room_of(@machines[id])
  if replace(edit @rooms[id], room) != room {
    @events.push(Event { at: @now, station: id, fact: :room_changed(room) })
  }
}

fn Simulation.room_of(self, machine: Machine) -> Room {
  memory = machine.station.memory
  if machine.is_down { return Room { lost_to_crashes: memory.capacity } }
  var room = Room { free: memory.room() }
  for ticket, size in memory.reservations {
    if @last_crashes.get(ticket.owner) is some(crash) and crash > ticket.opened {
      room.lost_to_crashes += size
    }
  }

  room
}
