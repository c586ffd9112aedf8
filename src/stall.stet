// Works out why a run stalled. Nobody calls off a piece that a stand-in once asked for, so what a
// workstation is stuck on may be of no use to the root.
import ./job { PieceId, StationId }
import ./simulation { Simulation }

// The pieces that still have to be solved for the root, each with its owner.
type Lacking = Map<PieceId, StationId>

// A stalled run in which some workstations are still up. `lacking` goes by the real owners.
data Stall { simulation: read Simulation, survivors: List<StationId>, lacking: Lacking }

// Returns at least one sentence for the report. There's one for each workstation that's down, and
// then for the pieces that are too large for the rest or, if none is, that can't get a team.
pub fn reasons(simulation: Simulation) -> List<Text> {
  job = simulation.setup.job
  down = job.station_ids().filter(id => not simulation.machines[id].is_up())
  survivors = job.station_ids().filter(id => simulation.machines[id].is_up())
  losses = down.map(id => "{job.workstations[id].name} is down for good.")
  if survivors.is_empty() { return losses }

  stall = Stall { simulation, survivors, lacking: lacking_pieces(simulation, Set.of(down)) }
  var obstacles = stall.too_large_and_tried()
  if obstacles.is_empty() { obstacles = stall.too_large_and_waiting() }
  if obstacles.is_empty() { obstacles = stall.without_a_team() }
  if losses.is_empty() and obstacles.is_empty() {
    return ["Summaries were asked for, and never came."]
  }

  losses + obstacles
}

// Names each piece that's being tried, and that the survivors couldn't hold.
fn Stall.too_large_and_tried(self) -> List<Text> {
  var lines = List<Text>()
  for id in @survivors {
    for calculation in @simulation.machines[id].station.calculations {
      piece = calculation.piece
      if @lacking.has(piece) and not @fits(piece) { lines.push(@say_too_large(id, piece)) }
    }
  }

  lines
}

// Names the first piece, in depth-first order, that has its inputs and that they couldn't hold.
fn Stall.too_large_and_waiting(self) -> List<Text> {
  for piece in @lacking.keys().sorted() {
    owner = @lacking[piece]
    has_inputs = missing_inputs(@simulation, owner, piece).is_empty()
    if has_inputs and not @fits(piece) { return [@say_too_large(owner, piece)] }
  }

  []
}

// Names each piece that would fit, and has failed to get helpers. A workstation that has just lost
// touch may have begun a piece that nothing is wrong with, so the failure has to have been felt.
fn Stall.without_a_team(self) -> List<Text> {
  var lines = List<Text>()
  for id in @survivors {
    for calculation in @simulation.machines[id].station.calculations {
      piece = calculation.piece
      if calculation.has_lacked_helpers() and @fits(piece) and @is_lacking_for(id, piece) {
        lines.push(@say(id, piece, "it can't get a team together and keep in touch with it"))
      }
    }
  }

  lines
}

// A workstation that's cut off may be solving the root for itself, so its own view counts too.
fn Stall.is_lacking_for(self, id: StationId, piece: PieceId) -> Bool {
  @lacking.has(piece)
    or lacking_pieces(@simulation, @simulation.machines[id].station.peers.silent).has(piece)
}

fn Stall.fits(self, piece: PieceId) -> Bool {
  @rows_held(piece) >= @simulation.setup.job.pieces[piece].rows
}

fn Stall.rows_held(self, piece: PieceId) -> Int {
  job = @simulation.setup.job
  job.rows_held(@survivors, job.pieces[piece].row_memory)
}

fn Stall.say_too_large(self, owner: StationId, piece: PieceId) -> Text {
  (held, rows) = (@rows_held(piece), @simulation.setup.job.pieces[piece].rows)
  @say(owner, piece, "the workstations that are left can hold {held} of its {rows} rows")
}

fn Stall.say(self, owner: StationId, piece: PieceId, why: Str) -> Text {
  job = @simulation.setup.job
  "{job.workstations[owner].name} can't finish {job.pieces[piece].name}: {why}."
}

// What the root lacks, if the `absent` are down. A copy of a summary is only of use to the owner of
// that piece, or of its parent.
fn lacking_pieces(simulation: Simulation, absent: Set<StationId>) -> Lacking {
  setup = simulation.setup
  var lacking = Map<PieceId, StationId>(), wanted: List<PieceId> = [setup.job.root()]
  while wanted.pop() is some(piece) {
    owner = setup.owner(piece, absent)
    if simulation.machines[owner].station.agenda.on_disk.has(piece) { continue }
    lacking[piece] = owner
    wanted += missing_inputs(simulation, owner, piece)
  }

  lacking
}

fn missing_inputs(simulation: Simulation, owner: StationId, piece: PieceId) -> List<PieceId> {
  on_disk = simulation.machines[owner].station.agenda.on_disk
  simulation.setup.job.pieces[piece].inputs.filter(input => not on_disk.has(input))
}
