// The part of the audit that checks when each share is computed, and for how long.
import ./event { Event }
import ./job { StationId }
import ./protocol { Envelope, Tick, Ticket }
import ./simulation { Simulation }

pub type ShareAudit {
  // How long each helper ought to take over its share.
  durations: Map<(Ticket, StationId), Int> = Map(),
  // When each helper was first told to start the shares that it still holds.
  told: Map<(Ticket, StationId), Tick> = Map(),
  // The shares that each helper has yet to compute, in the order that they were started.
  queues: Map<StationId, List<Ticket>> = Map(),
  // When each helper last finished a share, or gave up the one that it was computing.
  freed: Map<StationId, Tick> = Map(),
}

pub fn ShareAudit.new() -> ShareAudit { ShareAudit {} }

// The share whose turn it is on that helper.
pub fn ShareAudit.computing(self, helper: StationId) -> Ticket? {
  (try @queues.get(helper)).first()
}

pub fn ShareAudit.deliver(edit self, simulation: Simulation, envelope: Envelope) {
  if envelope.message is :start(ticket, _) and holds(simulation, envelope.to, ticket) {
    @tell(envelope.to, ticket, simulation.now)
  }
}

// Takes the events of one step, and the simulation as it is after that step.
pub fn ShareAudit.observe(edit self, simulation: Simulation, events: [Event]) {
  job = simulation.setup.job
  for Event { at, station, fact } in events {
    match fact {
      :recruiting(ticket, shares) => {
        piece = job.pieces[ticket.piece]
        in_memory = simulation.machines[station].station.memory.summaries
        on_disk = piece.inputs.filter(input => not in_memory.has(input))
        work = piece.work + on_disk.sum(input => job.pieces[input].summary)
        for share in shares {
          speed = job.workstations[share.helper].speed
          @durations[(ticket, share.helper)] =
            (work * (share.end - share.first)).ceil_div(piece.rows * speed)
        }
      }
      // An owner's word to itself doesn't cross the network.
      :started(ticket) => if @durations.has((ticket, station)) { @tell(station, ticket, at) }
      :computed(ticket, queued, since) => {
        expect @queues[station].remove(0) == ticket and queued == @told[(ticket, station)]
        expect since == max(queued, @freed.put(station, at) else 0)
        expect at - since == @durations[(ticket, station)]
      }
      else => {}
    }
  }

  @forget_released(simulation)
}

fn ShareAudit.tell(edit self, helper: StationId, ticket: Ticket, now: Tick) {
  if @told.has((ticket, helper)) { return }
  @told[(ticket, helper)] = now
  @queues.get_or_insert(helper, []).push(ticket)
}

fn ShareAudit.forget_released(edit self, simulation: Simulation) {
  @told.retain((key, _) => holds(simulation, key.1, key.0))
  for helper in @queues.keys() {
    if @queues[helper].first() is some(ticket) and not holds(simulation, helper, ticket) {
      @freed[helper] = simulation.now
    }

    @queues[helper].retain(ticket => holds(simulation, helper, ticket))

    // No share is left unfinished after its time is up.
    ticket = @queues[helper].first() else continue
    began = max(@told[(ticket, helper)], @freed.get(helper) else 0)
    expect simulation.now <= began + @durations[(ticket, helper)]
  }
}

fn holds(simulation: Simulation, helper: StationId, ticket: Ticket) -> Bool {
  machine = simulation.machines[helper]
  machine.is_up() and machine.station.memory.reservations.has(ticket)
}
