// One workstation's dealings with one piece, from when it first tries it until it has the summary.
import ./cause { Cause }
import ./job { StationId }
import ./protocol { Tick }
import ./team { Share }

// Some of a wait for a turn or for room may go to outages, which Absences decides. A piece is
// `share_queued` once it has started, while the share that times it waits for its helper.
pub type Phase = awaiting_turn | awaiting_room | share_queued | spent_on(Cause)

// A phase lasts from its mark until the next.
pub data Mark { at: Tick, phase: Phase }

pub data ShareTimes { queued: Tick, began: Tick, ended: Tick }

pub type Stage =
  | waiting
  | trying(opened: Tick, team: List<Share>)
  | solved(Tick, last_helper: StationId)
  | received(Tick, from: StationId)

pub type Timeline { pub readonly stage: Stage = :waiting, pub readonly marks: List<Mark> = [] }

pub fn Timeline.new() -> Timeline { Timeline {} }

pub fn Timeline.wait(edit self, since: Tick, phase: Phase) {
  @stage = :waiting
  @mark(since, phase)
}

pub fn Timeline.recruit(edit self, at: Tick, take team: List<Share>) {
  @stage = :trying(at, team)
  @mark(at, :spent_on(:messages))
}

// Waiting for a helper to come back isn't the network's fault.
pub fn Timeline.start(edit self, last_restart: fn(StationId) -> Tick?) {
  :trying(opened, team) = @stage else panic("only an attempt starts")
  if team.filter_map(share => last_restart(share.helper)).max() is some(all_up)
      and all_up > opened {
    @mark(opened, :spent_on(:outage))
    @mark(all_up, :spent_on(:messages))
  }
}

// The workstation has crashed, which wastes all of any attempt.
pub fn Timeline.interrupt(edit self) {
  if @stage is :trying(opened, _) { @wait(opened, :spent_on(:outage)) }
}

// The piece is timed by the share of the helper that was heard from last. Of that share's ticks,
// any beyond `computing` were spent reading summaries back.
pub fn Timeline.solve(edit self, at: Tick, helper: StationId, share: ShareTimes, computing: Int) {
  @stage = :solved(at, helper)
  @mark(share.queued, :share_queued)
  @mark(share.began, :spent_on(:disk))
  @mark(share.ended - computing, :spent_on(:computing))
  @mark(share.ended, :spent_on(:messages))
}

pub fn Timeline.receive(edit self, at: Tick, from: StationId) { @stage = :received(at, from) }

pub fn Timeline.share_of(self, helper: StationId) -> Share {
  :trying(_, team) = @stage else panic("only an attempt has a team")
  team.first_where(share => share.helper == helper) else panic("only the team is heard from")
}

// When the summary reached the workstation's disk.
pub fn Timeline.saved(self) -> Tick {
  match @stage {
    :solved(at, _) | :received(at, _) => at
    else => panic("whoever solved a piece has its summary, and those of its inputs")
  }
}

// This may go back in time, and then replaces what was thought before.
fn Timeline.mark(edit self, since: Tick, phase: Phase) {
  while @marks.last() is some(last) and last.at >= since { @marks.pop() }
  @marks.push(Mark { at: since, phase })
}
