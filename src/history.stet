// Works out what held up the root. It follows the input that came last, from the root down to a
// leaf, and gives a cause for every tick along that critical path.
import ./absences { Absences, RoomChange }
import ./attendance { Attendance }
import ./event { Event, Setback }
import ./job { Job, PieceId, StationId }
import ./plan { Branch }
import ./protocol { Tick, Ticket }
import ./setup { Setup }
import ./spells { Spells }
import ./team { Share }

pub table Cause | heading: Str | description: Str {
  computing     | "Computing"  | "computing"
  queued        | "Queued"     | "waiting behind other work"
  room          | "No room"    | "waiting for room"
  disk          | "Disk"       | "reading summaries back from disk"
  refused       | "Refused"    | "refused reservations"
  messages      | "Messages"   | "slow or lost messages"
  outage        | "Outages"    | "workstations that were down or silent"
}

// A piece on the critical path. It has the ticks from when its last input was solved until `end`,
// by cause.
pub data Leg { piece: PieceId, station: StationId, end: Tick, ticks: Map<Cause, Int>, pacer: Pacer }

// The helper whose share times a piece, and how many of the piece's Queued ticks that share spent
// waiting its turn there.
pub data Pacer { station: StationId, queued: Int }

// A cause applies from its mark until the next. A piece is idle while it waits for its turn or for
// room, and then Absences says which of those ticks go to outages instead.
data Mark { at: Tick, cause: Cause, is_idle: Bool = false }

// A leg whose ticks have yet to be counted.
data Stretch { piece: PieceId, station: StationId, marks: List<Mark> }

type Stage =
  | waiting
  | trying(opened: Tick, team: List<Share>)
  | solved(Tick, last_helper: StationId)
  | received(Tick, from: StationId)

// One workstation's dealings with one piece. The marks begin when the piece is first tried.
data Timeline { stage: Stage = :waiting, marks: List<Mark> = [] }

data ShareTimes { queued: Tick, began: Tick, ended: Tick }

pub type History {
  job: read Job,
  timelines: SideTable<StationId, Map<PieceId, Timeline>>,
  // When each workstation had each branch on its agenda.
  spells: SideTable<StationId, Map<Branch, Spells>>,
  shares: Map<(Ticket, StationId), ShareTimes> = Map(),
  attendance: Attendance,
  room_changes: List<RoomChange> = [],
}

pub fn History.new(job: Job) -> History {
  History {
    job,
    timelines: SideTable.filled(job.workstations, Map<PieceId, Timeline>()),
    spells: SideTable.filled(job.workstations, Map<Branch, Spells>()),
    attendance: Attendance(job),
  }
}

pub fn History.record(edit self, event: Event) {
  Event { at, station, fact } = event
  @attendance.record(event)
  edit timelines = @timelines[station]
  match fact {
    :took_branch(branch) => @spells[station].get_or_insert(branch, Spells()).begin(at)
    :dropped_branch(branch) => @spells[station][branch].end(at)
    :short_of_room(piece) => timelines.get_or_insert(piece, Timeline {}).idle(at, :room)
    :set_aside(piece) => timelines[piece].idle(at, :queued)
    :recruiting(ticket, shares) =>
      timelines.get_or_insert(ticket.piece, Timeline {}).enter(:trying(at, shares), at, :messages)
    :started(ticket) => timelines[ticket.piece].start(at, @attendance)
    :abandoned(ticket, setback, culprit) => {
      has_restarted = @attendance.last_restart(culprit, at) is some(time) and time > ticket.opened
      was_down = has_restarted or @attendance.is_down(culprit, at)
      has_crashed = @attendance.last_crash(culprit, at) is some(time) and time > ticket.opened
      timelines[ticket.piece].enter(:waiting, ticket.opened, blame(setback, was_down, has_crashed))
    }
    :computed(ticket, queued, began) => @shares[(ticket, station)] = ShareTimes {
      queued,
      began,
      ended: at,
    }
    :solved(ticket, helper) => {
      edit timeline = timelines[ticket.piece]
      computing = ticks_to_compute(@job, ticket.piece, timeline.share_of(helper))
      timeline.solve(at, helper, @shares[(ticket, helper)], computing)
    }
    :received(piece, from) =>
      timelines.get_or_insert(piece, Timeline {}).stage = :received(at, from)
    :crashed => {
      for piece in timelines.keys() { timelines[piece].interrupt() }
      for branch in @spells[station].keys() { @spells[station][branch].end(at) }
    }
    :room_changed(room) => @room_changes.push(RoomChange { at, station, room })
    else => {}
  }
}

// Returns the legs from a leaf up to the root, which `solver` has to have solved.
pub fn History.critical_path(self, setup: Setup, solver: StationId) -> List<Leg> {
  var absences = Absences(setup, @attendance, @room_changes), legs = List<Leg>()
  for stretch in reverse @descend(setup, solver) { legs.push(@leg(stretch, edit absences)) }
  legs
}

// Follows the input that came last, from the root down.
fn History.descend(self, setup: Setup, solver: StationId) -> List<Stretch> {
  job = setup.job
  var path = List<Stretch>(), piece = job.root(), station = solver
  while job.pieces[piece].inputs.max_by(each => @timelines[station][each].saved()) is some(input) {
    maker = @maker(station, input)
    (taken_on, since_ready) =
      @since_ready(setup, station, piece, @timelines[station][input].saved())
    until_ready = @wait_for_input(setup, station, taken_on, maker, input)
    path.push(Stretch { piece, station, marks: until_ready + since_ready })
    (piece, station) = (input, maker)
  }

  // A leaf waits for nothing but to be asked for, which only involves the owners on its path.
  (asked, since_asked) = @since_ready(setup, station, piece, 0)
  owners = Set.of((path.map(stretch => stretch.piece) + [piece]).map(id => setup.plan[id].owner))
  follows_outage = owners.any(owner => @attendance.has_been_absent(owner, asked))
  cause: Cause = if follows_outage { :outage } else { :messages }
  path.push(Stretch { piece, station, marks: [Mark { at: 0, cause }] + since_asked })
  path
}

// Returns when the piece last came onto the agenda before it was first ready, and its marks from
// then on. It's queued whenever its branch is taken on, and waits on an outage once that's dropped.
fn History.since_ready(
  self,
  setup: Setup,
  station: StationId,
  piece: PieceId,
  has_inputs: Tick,
) -> (Tick, List<Mark>) {
  timeline = @timelines[station][piece]
  spells = @spells[station][setup.plan[piece].branch].between(has_inputs, timeline.saved())
  takings = spells.map(spell => {
    Mark { at: max(spell.began, has_inputs), cause: :queued, is_idle: true }
  })

  drops = spells[..spells.size - 1].map(spell => {
    Mark { at: spell.ended else panic("only the last spell is open"), cause: :outage }
  })

  // Within a tick, a piece is taken on before it's tried, and tried before it's dropped.
  (spells[0].began, (takings + timeline.marks + drops).sorted_by(mark => mark.at))
}

fn History.maker(self, holder: StationId, piece: PieceId) -> StationId {
  var station = holder
  while @timelines[station][piece].stage is :received(_, from) { station = from }
  station
}

// An input is only solved on request, so if nobody was there to send or receive it, an outage is to
// blame. So it is while the requests go to a workstation that will be given up on.
fn History.wait_for_input(
  self,
  setup: Setup,
  station: StationId,
  taken_on: Tick,
  maker: StationId,
  input: PieceId,
) -> List<Mark> {
  made = @timelines[maker][input].saved()
  var both_up = max(made, taken_on)
  if @timelines[station][input].stage is :received(arrived, sender) {
    for holder in [maker, sender] {
      both_up = max(both_up, @attendance.last_restart(holder, arrived) else made)
    }

    var asked = setup.plan[input].owner
    while asked != sender {
      both_up = max(both_up, @attendance.last_lost_touch(station, asked, arrived) else made)
      asked = setup.stand_in(asked)
    }
  }

  [Mark { at: made, cause: :outage }, Mark { at: both_up, cause: :messages }]
}

fn History.leg(self, stretch: Stretch, edit absences: Absences) -> Leg {
  Stretch { piece, station, marks } = stretch
  timeline = @timelines[station][piece]
  :solved(_, last_helper) = timeline.stage else panic("a leg's workstation solved its piece")
  var ticks = Map.of(Cause.all, cause => (cause, 0))
  var pacer = Pacer { station: last_helper, queued: 0 }
  for position, mark in marks {
    end = marks.get(position + 1)?.at else timeline.saved()
    lacks_room = mark.cause == :room
    outages = if mark.is_idle {
      absences.outage_ticks(station, piece, lacks_room, mark.at, end)
    } else {
      0
    }

    ticks[:outage] += outages
    ticks[mark.cause] += end - mark.at - outages

    // A piece that's queued without being idle has been started.
    if mark.cause == :queued and not mark.is_idle { pacer.queued += end - mark.at }
  }

  Leg { piece, station, end: timeline.saved(), ticks, pacer }
}

// A failed attempt, and the pause after it, are put down to whatever made it fail. A helper can't
// answer if it's down during the attempt, but only a crash during it can wipe out its rows.
table blame(setback: Setback, was_culprit_down: Bool, has_culprit_crashed: Bool) -> Cause {
  :refused                  | _    | _    => :refused
  :unanswered               | true | _    => :outage
  :forgotten                | _    | true => :outage
  :unanswered or :forgotten | _    | _    => :messages
  :silent or :unneeded      | _    | _    => :outage
}

// How long the share would take with nothing to read back.
fn ticks_to_compute(job: Job, id: PieceId, share: Share) -> Int {
  piece = job.pieces[id]
  work =
    piece.work.mul_div(share.rows(), piece.rows, :ceiling) else panic("a fraction of an Int fits")
  work.ceil_div(job.workstations[share.helper].speed)
}

// This may go back in time, and then replaces what was thought before.
fn Timeline.mark(edit self, since: Tick, cause: Cause, is_idle: Bool = false) {
  while @marks.last() is some(last) and last.at >= since { @marks.pop() }
  @marks.push(Mark { at: since, cause, is_idle })
}

fn Timeline.idle(edit self, since: Tick, cause: Cause) {
  @stage = :waiting
  @mark(since, cause, is_idle: true)
}

fn Timeline.enter(edit self, take stage: Stage, since: Tick, cause: Cause) {
  @stage = stage
  @mark(since, cause)
}

fn Timeline.interrupt(edit self) {
  if @stage is :trying(opened, _) { @enter(:waiting, opened, :outage) }
}

// Waiting for a helper to come back isn't the network's fault.
fn Timeline.start(edit self, at: Tick, attendance: Attendance) {
  :trying(opened, team) = @stage else panic("only an attempt starts")
  last_restart = team.filter_map(share => attendance.last_restart(share.helper, at)).max()
  if last_restart is some(all_up) and all_up > opened {
    @mark(opened, :outage)
    @mark(all_up, :messages)
  }
}

fn Timeline.share_of(self, helper: StationId) -> Share {
  :trying(_, team) = @stage else panic("only an attempt has a team")
  team.first_where(share => share.helper == helper) else panic("only the team is heard from")
}

fn Timeline.solve(edit self, at: Tick, helper: StationId, last_share: ShareTimes, computing: Int) {
  @mark(last_share.queued, :queued)
  @mark(last_share.began, :disk)
  @mark(last_share.ended - computing, :computing)
  @enter(:solved(at, helper), last_share.ended, :messages)
}

fn Timeline.saved(self) -> Tick {
  match @stage {
    :solved(at, _) | :received(at, _) => at
    else => panic("whoever solved a piece has its summary, and those of its inputs")
  }
}
