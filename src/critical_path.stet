// Works out what held up the root. It follows the input that came last, from the root down to a
// leaf, and gives a cause for every tick along that critical path.
import ./absences { Absences }
import ./cause { Cause }
import ./history { History }
import ./job { PieceId, StationId }
import ./protocol { Tick }
import ./setup { Setup }
import ./timeline { Mark, Timeline }

// A piece on the critical path. It has the ticks from when its last input was solved until `end`,
// by cause.
pub data Leg { piece: PieceId, station: StationId, end: Tick, ticks: Map<Cause, Int>, pacer: Pacer }

// The helper whose share times a piece, and how many of the piece's Queued ticks that share spent
// waiting its turn there.
pub data Pacer { station: StationId, queued: Int }

// A leg whose ticks have yet to be counted.
data Stretch { piece: PieceId, station: StationId, marks: List<Mark> }

data Walk { setup: read Setup, history: read History }

// Returns the legs from a leaf up to the root, which `solver` has to have solved.
pub fn find(setup: Setup, history: History, solver: StationId) -> List<Leg> {
  walk = Walk { setup, history }
  var absences = Absences(setup, history.attendance, history.room_changes), legs = List<Leg>()
  for stretch in reverse walk.descend(solver) { legs.push(walk.leg(stretch, edit absences)) }
  legs
}

// Follows the input that came last, from the root down.
fn Walk.descend(self, solver: StationId) -> List<Stretch> {
  job = @setup.job
  var path = List<Stretch>(), piece = job.root(), station = solver
  while job.pieces[piece].inputs.max_by(each => @timeline(station, each).saved()) is some(input) {
    maker = @maker(station, input)
    (taken_on, since_ready) = @since_ready(station, piece, @timeline(station, input).saved())
    until_ready = @wait_for_input(station, taken_on, maker, input)
    path.push(Stretch { piece, station, marks: until_ready + since_ready })
    (piece, station) = (input, maker)
  }

  // A leaf waits for nothing but to be asked for, which only involves the owners on its path.
  (asked, since_asked) = @since_ready(station, piece, 0)
  owners = Set.of((path.map(stretch => stretch.piece) + [piece]).map(id => @setup.plan[id].owner))
  follows_outage = owners.any(owner => @history.attendance.has_been_absent(owner, asked))
  until_asked = Mark { at: 0, phase: :spent_on(if follows_outage { :outage } else { :messages }) }
  path.push(Stretch { piece, station, marks: [until_asked] + since_asked })
  path
}

// The workstation that solved the piece whose summary `holder` has.
fn Walk.maker(self, holder: StationId, piece: PieceId) -> StationId {
  var station = holder
  while @timeline(station, piece).stage is :received(_, from) { station = from }
  station
}

// Returns when the piece last came onto the agenda before it was first ready, and its marks from
// then on. It's queued whenever its branch is taken on, and waits on an outage once that's dropped.
fn Walk.since_ready(
  self,
  station: StationId,
  piece: PieceId,
  has_inputs: Tick,
) -> (Tick, List<Mark>) {
  timeline = @timeline(station, piece)
  branch = @setup.plan[piece].branch
  spells = @history.agendas[station][branch].between(has_inputs, timeline.saved())
  takings = spells.map(spell => Mark { at: max(spell.began, has_inputs), phase: :awaiting_turn })
  drops = spells[..spells.size - 1].map(spell => {
    Mark { at: spell.ended else panic("only the last spell is open"), phase: :spent_on(:outage) }
  })

  // Within a tick, a piece is taken on before it's tried, and tried before it's dropped.
  (spells[0].began, (takings + timeline.marks + drops).sorted_by(mark => mark.at))
}

// An input is only solved on request, so if nobody was there to send or receive it, an outage is to
// blame. So it is while the requests go to a workstation that will be given up on.
fn Walk.wait_for_input(
  self,
  station: StationId,
  taken_on: Tick,
  maker: StationId,
  input: PieceId,
) -> List<Mark> {
  attendance = @history.attendance
  made = @timeline(maker, input).saved()
  var both_up = max(made, taken_on)
  if @timeline(station, input).stage is :received(arrived, sender) {
    for holder in [maker, sender] {
      both_up = max(both_up, attendance.last_restart(holder, arrived) else made)
    }

    var asked = @setup.plan[input].owner
    while asked != sender {
      both_up = max(both_up, attendance.last_lost_touch(station, asked, arrived) else made)
      asked = @setup.stand_in(asked)
    }
  }

  [Mark { at: made, phase: :spent_on(:outage) }, Mark { at: both_up, phase: :spent_on(:messages) }]
}

fn Walk.leg(self, stretch: Stretch, edit absences: Absences) -> Leg {
  Stretch { piece, station, marks } = stretch
  :solved(solved, last_helper) =
    @timeline(station, piece).stage else panic("a leg's workstation solved its piece")
  var ticks = Map.of(Cause.all, cause => (cause, 0))
  var pacer = Pacer { station: last_helper, queued: 0 }
  for position, mark in marks {
    end = marks.get(position + 1)?.at else solved
    match mark.phase {
      :awaiting_turn | :awaiting_room => {
        lacks_room = mark.phase == :awaiting_room
        outages = absences.outage_ticks(station, piece, lacks_room, mark.at, end)
        ticks[:outage] += outages
        ticks[if lacks_room { :room } else { :queued }] += end - mark.at - outages
      }
      :share_queued => {
        ticks[:queued] += end - mark.at
        pacer.queued += end - mark.at
      }
      :spent_on(cause) => ticks[cause] += end - mark.at
    }
  }

  Leg { piece, station, end: solved, ticks, pacer }
}

fn Walk.timeline(self, station: StationId, piece: PieceId) -> read Timeline {
  @history.timelines[station][piece]
}
