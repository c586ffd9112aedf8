// Decides when a run is getting nowhere.
import ./event { Event }
import ./protocol { Tick }
import ./setup { Setup }

pub type Watchdog {
  setup: read Setup,
  patience: Size,
  // Long enough for the slowest workstation to do the whole job from disk.
  work_time: Int,
  // The rest are counted since the last change: a piece solved or delivered, a crash or a restart.
  idle_ticks: Int = 0,
  refusals: Int = 0,
}

pub fn Watchdog.new(setup: Setup, patience: Size) -> Watchdog {
  slowest = setup.job.workstations.min_by(each => each.speed) else panic("a job has workstations")
  work = setup.job.pieces.sum(piece => piece.work + piece.summary)
  Watchdog { setup, patience, work_time: work.ceil_div(slowest.speed) }
}

pub fn Watchdog.observe(edit self, event: Event) {
  if event.fact is :abandoned(_, :refused, _) { @refusals += 1 }
  if event.fact is :solved(_, _) | :received(_, _) | :crashed | :restarted {
    (@idle_ticks, @refusals) = (0, 0)
  }
}

pub fn Watchdog.wait(edit self, ticks: Tick) { @idle_ticks += ticks }

// Owners that refuse each other pause for longer and longer, up to a timeout for each workstation,
// until there's time to take turns. So each refusal earns a timeout, for as long as that can take.
pub fn Watchdog.has_lost_hope(self) -> Bool {
  stations = @setup.job.workstations.size
  timeouts = @patience + stations + min(@refusals, stations * stations)
  (@idle_ticks - @work_time).ceil_div(@setup.tuning.silence()) > timeouts
}
