// Decides when a run is getting nowhere. It only counts the time that isn't spent calculating, so
// the size of a job's numbers doesn't matter.
import ./event { Event }
import ./job { PieceId, StationId }
import ./protocol { Tick, Ticket }
import ./setup { Setup }

pub type Watchdog {
  setup: read Setup,
  patience: Size,
  running: Set<Ticket> = Set(),
  // The rest are counted since the last change: a piece solved or delivered, a crash or a restart.
  idle_ticks: Int = 0,
  refusals: Int = 0,
  // How often each owner has started each piece, and then had to abandon it.
  false_starts: Map<(StationId, PieceId), Int> = Map(),
}

pub fn Watchdog.new(setup: Setup, patience: Size) -> Watchdog { Watchdog { setup, patience } }

pub fn Watchdog.observe(edit self, event: Event) {
  match event.fact {
    :started(ticket) => @running.add(ticket)
    :solved(ticket, _) => @running.swap_remove(ticket)
    :crashed => @running.retain(ticket => ticket.owner != event.station)
    :abandoned(ticket, setback, _) => {
      if @running.has(ticket) { @false_starts.increment((ticket.owner, ticket.piece)) }
      @running.swap_remove(ticket)
      if setback == :refused { @refusals += 1 }
    }
    else => {}
  }

  if event.fact is :solved(_, _) | :received(_, _) | :crashed | :restarted {
    (@idle_ticks, @refusals) = (0, 0)
    @false_starts.clear()
  }
}

// A calculation is given as long as it takes, unless it has been started over and over in vain.
pub fn Watchdog.wait(edit self, ticks: Tick) {
  is_busy = @running.any(ticket => {
    (@false_starts.get((ticket.owner, ticket.piece)) else 0) < @patience
  })

  if not is_busy { @idle_ticks += ticks }
}

// Owners that refuse each other pause for longer and longer, up to a timeout for each workstation,
// until there's time to take turns. So each refusal earns a timeout, for as long as that can take.
pub fn Watchdog.has_lost_hope(self) -> Bool {
  stations = @setup.job.workstations.size
  timeouts = @patience + stations + min(@refusals, stations * stations)
  @idle_ticks.ceil_div(@setup.tuning.silence()) > timeouts
}
