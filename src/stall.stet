// Works out why a run stalled. Nobody calls off a piece that a stand-in once asked for, so what a
// workstation is stuck on may be of no use to the root.
import ./job { PieceId, StationId }
import ./simulation { Simulation }

// A lack of helpers is only blamed where there's no lack of memory.
pub fn reasons(simulation: Simulation) -> List<Text> {
  job = simulation.setup.job
  down = job.station_ids().filter(id => not simulation.machines[id].is_up())
  survivors = job.station_ids().filter(id => simulation.machines[id].is_up())
  losses = down.map(id => "{job.workstations[id].name} is down for good.")
  if survivors.is_empty() { return losses }

  lacking = lacking_pieces(simulation, Set.of(down))
  var causes = shortages(simulation, survivors, lacking)
  if causes.is_empty() { causes = troubles(simulation, survivors, lacking) }
  if losses.is_empty() and causes.is_empty() {
    return ["Summaries were asked for, and never came."]
  }

  losses + causes
}

// The pieces that still have to be solved for the root, each with its owner, if the `absent` are
// down. A copy of a summary is only of use to the owner of that piece, or of its parent.
fn lacking_pieces(simulation: Simulation, absent: Set<StationId>) -> Map<PieceId, StationId> {
  setup = simulation.setup
  var lacking = Map<PieceId, StationId>(), wanted: List<PieceId> = [setup.job.root()]
  while wanted.pop() is some(piece) {
    owner = setup.owner(piece, absent)
    if simulation.machines[owner].station.agenda.on_disk.has(piece) { continue }
    lacking[piece] = owner
    wanted += missing_inputs(simulation, owner, piece)
  }

  lacking
}

fn missing_inputs(simulation: Simulation, owner: StationId, piece: PieceId) -> List<PieceId> {
  on_disk = simulation.machines[owner].station.agenda.on_disk
  simulation.setup.job.pieces[piece].inputs.filter(input => not on_disk.has(input))
}

// Names the pieces that don't fit and are being tried, or else the first that's waiting its turn.
fn shortages(
  simulation: Simulation,
  survivors: [StationId],
  lacking: Map<PieceId, StationId>,
) -> List<Text> {
  var lines = List<Text>()
  for id in survivors {
    for calculation in simulation.machines[id].station.calculations {
      if not lacking.has(calculation.piece) { continue }
      if shortage(simulation, survivors, id, calculation.piece) is some(line) { lines.push(line) }
    }
  }

  if not lines.is_empty() { return lines }
  for piece in lacking.keys().sorted() {
    if not missing_inputs(simulation, lacking[piece], piece).is_empty() { continue }
    if shortage(simulation, survivors, lacking[piece], piece) is some(line) { return [line] }
  }

  []
}

// Returns none if the piece fits.
fn shortage(
  simulation: Simulation,
  survivors: [StationId],
  owner: StationId,
  id: PieceId,
) -> Text? {
  piece = simulation.setup.job.pieces[id]
  room = simulation.setup.job.rows_held(survivors, piece.row_memory)
  if room >= piece.rows { return none }
  why = "the workstations that are left can hold {room} of its {piece.rows} rows"
  cannot_finish(simulation, owner, id, why)
}

// A workstation that has just lost touch may have begun a piece that nothing is wrong with, so a
// lack of helpers is only blamed where it has been felt. One that's cut off may be solving the root
// for itself, so what it takes the root to lack counts too.
fn troubles(
  simulation: Simulation,
  survivors: [StationId],
  lacking: Map<PieceId, StationId>,
) -> List<Text> {
  var lines = List<Text>()
  for id in survivors {
    station = simulation.machines[id].station
    for calculation in station.calculations.filter(each => each.has_lacked_helpers()) {
      piece = simulation.setup.job.pieces[calculation.piece]
      if simulation.setup.job.rows_held(survivors, piece.row_memory) < piece.rows { continue }
      if lacking.has(calculation.piece)
          or lacking_pieces(simulation, station.peers.silent).has(calculation.piece) {
        why = "it can't get a team together and keep in touch with it"
        lines.push(cannot_finish(simulation, id, calculation.piece, why))
      }
    }
  }

  lines
}

fn cannot_finish(simulation: Simulation, owner: StationId, piece: PieceId, why: Str) -> Text {
  job = simulation.setup.job
  "{job.workstations[owner].name} can't finish {job.pieces[piece].name}: {why}."
}
