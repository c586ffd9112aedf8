// The part of the audit that checks each team against the reports that had reached its owner.
import ./event { Event }
import ./job { Piece, StationId }
import ./protocol { Envelope, Tick }
import ./samples
import ./setup { Setup }
import ./simulation { Simulation }
import ./team { Share }

data Belief { room: Int, sent: Tick, heard: Tick, is_silent: Bool = false }

pub type TeamAudit {
  // What the first workstation has been told about the second, since it last started.
  beliefs: Map<(StationId, StationId), Belief> = Map(),
  // Each room that a workstation really had, and when.
  rooms: Set<(StationId, Tick, Int)> = Set(),
}

pub fn TeamAudit.new(setup: Setup) -> TeamAudit {
  var audit = TeamAudit {}
  for id in setup.job.station_ids() { audit.boot(setup, id, 0) }
  audit
}

fn TeamAudit.boot(edit self, setup: Setup, id: StationId, now: Tick) {
  for other: StationId, workstation in setup.job.workstations {
    @beliefs[(id, other)] = Belief { room: workstation.memory, sent: 0, heard: now }
  }
}

pub fn TeamAudit.deliver(edit self, now: Tick, envelope: Envelope) {
  :report(report) = envelope.message else return
  expect @rooms.has((envelope.from, report.sent, report.room))
  edit belief = @beliefs[(envelope.to, envelope.from)]
  belief.heard = now
  if report.sent >= belief.sent { (belief.room, belief.sent) = (report.room, report.sent) }
}

// Takes the events of one step, and the simulation as it is after that step.
pub fn TeamAudit.observe(edit self, simulation: Simulation, events: [Event]) {
  for position, event in events {
    Event { at, station, fact } = event
    match fact {
      :restarted => @boot(simulation.setup, station, at)
      :lost_touch(peer) | :back_in_touch(peer) => {
        edit belief = @beliefs[(station, peer)]
        belief.is_silent = at - belief.heard > simulation.setup.tuning.silence()
        expect belief.is_silent == (fact is :lost_touch(_))
      }
      :recruiting(ticket, shares) => {
        // An owner knows its own room exactly, though it may have reserved some since.
        since =
          events[position..].sum(each => if each.fact is :reserved(_, size) { size } else { 0 })
        @beliefs[(station, station)].room = room_of(simulation, station) + since

        setup = simulation.setup
        piece = setup.job.pieces[ticket.piece]
        is_alone = piece.rows * piece.row_memory <= setup.job.workstations[station].memory
          and (not setup.plan[ticket.piece].is_joint or piece.rows <= setup.tuning.rows_per_helper)
        if not is_alone { check_avoided_rows(setup, piece, shares, @silent(station)) }
        rooms = @rooms_in_rows(setup, station, piece, is_alone)
        check_team(shares, rooms, piece.rows, setup.tuning.rows_per_helper)
      }
      else => {}
    }
  }

  for id, _ in simulation.machines { @rooms.add((id, simulation.now, room_of(simulation, id))) }
}

fn room_of(simulation: Simulation, id: StationId) -> Int {
  memory = simulation.machines[id].station.memory
  simulation.setup.job.workstations[id].memory - memory.reserved - memory.in_summaries
}

fn TeamAudit.silent(self, owner: StationId) -> Set<StationId> {
  Set.of(
    @beliefs.filter((pair, belief) => pair.0 == owner and belief.is_silent).map((pair, _) => pair.1)
  )
}

fn TeamAudit.rooms_in_rows(
  self,
  setup: Setup,
  owner: StationId,
  piece: Piece,
  is_alone: Bool,
) -> Map<StationId, Int> {
  if is_alone {
    return Map.of_pairs([(owner, @beliefs[(owner, owner)].room / piece.row_memory)])
  }

  silent = @silent(owner)
  in_touch = setup.job.station_ids().filter(id => not silent.has(id))
  Map.of(in_touch, id => {
    (id, samples.rows_allowed(setup, piece, silent, id, @beliefs[(owner, id)].room))
  })
}

// If an avoided helper has any rows, nobody who's in touch and isn't avoided could hold one more.
// And without that helper, the team would be too small even if it were empty.
fn check_avoided_rows(setup: Setup, piece: Piece, shares: [Share], silent: Set<StationId>) {
  job = setup.job
  avoided = shares.map(share => share.helper).filter(id => setup.roster.is_avoided(id))
  others = job.station_ids().filter(id => not setup.roster.is_avoided(id) and not silent.has(id))
  for helper in avoided {
    for id in others {
      given = shares.filter(share => share.helper == id).sum(share => share.end - share.first)
      expect (given + 1) * piece.row_memory > job.workstations[id].memory
    }

    rest = others + avoided.filter(id => id != helper)
    expect rest.sum(id => job.workstations[id].memory / piece.row_memory) < piece.rows
  }
}

fn check_team(shares: [Share], rooms: Map<StationId, Int>, rows: Int, rows_per_helper: Int) {
  expect shares.all(share => rooms.has(share.helper))

  // The least roomy leave for as long as they aren't wanted or needed.
  var team = rooms.keys().sorted_by(id => -rooms[id])
  while (team.size - 1) * rows_per_helper >= rows
      and team[..team.size - 1].sum(id => rooms[id]) >= rows {
    team.pop()
  }

  total = team.sum(id => rooms[id])
  for id, room in rooms {
    given = shares.filter(share => share.helper == id).sum(share => share.end - share.first)
    expect if team.has(id) { (given * total - rows * room).abs() < total } else { given == 0 }
    expect given <= room
  }
}
