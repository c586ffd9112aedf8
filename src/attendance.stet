// Who was down during a run, and who was presumed to be. Each question is about how things stood
// at the end of a tick.
import ./event { Event }
import ./job { Job, StationId }
import ./protocol { Tick }
import ./spells { Spells }

// A workstation that was never absent has no entry.
type Absentees = Map<StationId, Spells>

pub type Attendance {
  // From each crash until its restart.
  down: Absentees = Map(),
  // Whom each workstation presumed to be down.
  silent: SideTable<StationId, Absentees>,
}

pub fn Attendance.new(job: Job) -> Attendance {
  Attendance { silent: SideTable.filled(job.workstations, Map<StationId, Spells>()) }
}

pub fn Attendance.record(edit self, event: Event) {
  Event { at, station, fact } = event
  match fact {
    :crashed => {
      @down.get_or_insert(station, Spells()).begin(at)

      // It forgets what it had presumed.
      for peer in @silent[station].keys() { @silent[station][peer].end(at) }
    }
    :restarted => @down[station].end(at)
    :lost_touch(peer) => @silent[station].get_or_insert(peer, Spells()).begin(at)
    :back_in_touch(peer) => @silent[station][peer].end(at)
    else => {}
  }
}

pub fn Attendance.is_down(self, station: StationId, tick: Tick) -> Bool {
  @down.get(station) is some(spells) and spells.covers(tick)
}

pub fn Attendance.presumed_down(self, by: StationId, tick: Tick) -> Set<StationId> {
  Set.of(@silent[by].filter_map((peer, spells) => if spells.covers(tick) { peer } else { none }))
}

pub fn Attendance.last_crash(self, station: StationId, tick: Tick) -> Tick? {
  (try @down.get(station)).last_beginning(tick)
}

pub fn Attendance.last_restart(self, station: StationId, tick: Tick) -> Tick? {
  (try @down.get(station)).last_end(tick)
}

// When the workstation last came to presume that `peer` is down.
pub fn Attendance.last_lost_touch(self, station: StationId, peer: StationId, tick: Tick) -> Tick? {
  (try @silent[station].get(peer)).last_beginning(tick)
}

// Whether the workstation had ever crashed, or been presumed down by anyone.
pub fn Attendance.has_been_absent(self, station: StationId, tick: Tick) -> Bool {
  @last_crash(station, tick) is not none or @silent.items.any(absentees => {
    absentees.get(station) is some(spells) and spells.last_beginning(tick) is not none
  })
}

// When anyone next crashes or restarts, or `observer` changes its mind about who is down.
pub fn Attendance.next_change(self, observer: StationId, after: Tick) -> Tick? {
  crashes = @down.filter_map((_, spells) => spells.next_change(after))
  silences = @silent[observer].filter_map((_, spells) => spells.next_change(after))
  (crashes + silences).min()
}
