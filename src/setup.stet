// What every workstation knows from the start, and still knows after a crash.
import ./job { Amount, Job, PieceId, StationId }
import ./plan { Plan, place }
import ./roster { Roster, Seat }

pub data Tuning {
  report_every: Amount = 10,
  max_delay: Amount = 5,
  missed_reports: MissedReports = 16,
  rows_per_helper: Amount = 100,
}

pub type MissedReports = Int where 5 <= it <= 1000

// After this much silence a workstation is presumed to be down, and a reservation lapses.
pub fn Tuning.silence(self) -> Int { @missed_reports * @report_every + 2 * @max_delay }

// How long an owner waits for all its helpers to answer. At first that's enough to ask three times.
// It grows, since on a bad network a large team would never all answer so soon.
pub fn Tuning.answer_time(self, setbacks: Int) -> Int {
  // There's time for a request and its answer, however slow they are.
  claim if setbacks >= 0 { result > 2 * @max_delay }

  // A reservation outlasts the recruiting, even if the owner is a round late in giving up.
  claim result + @report_every < @silence()

  rounds = min(2 + 2 * setbacks, @missed_reports - 2)
  rounds * @report_every + 2 * @max_delay
}

pub type Setup {
  pub readonly job: Job,
  pub readonly plan: Plan,
  pub readonly tuning: Tuning,
  pub readonly roster: Roster,
}

pub fn Setup.new(
  take job: Job,
  tuning: Tuning = Tuning {},
  avoided: Set<StationId> = Set(),
) -> Setup {
  Setup { plan: place(job), roster: Roster(job, avoided), job, tuning }
}

// Whether its owner recruits a team for the piece.
pub fn Setup.is_shared(self, id: PieceId, owner: StationId) -> Bool {
  piece = @job.pieces[id]
  is_big_joint = @plan[id].is_joint and piece.rows > @tuning.rows_per_helper
  is_big_joint or piece.memory() > @job.workstations[owner].memory
}

// The workstations that a piece may use, including any that its owner presumes to be down. A shared
// piece has those that the roster gives it, and any other only its owner.
pub fn Setup.seats(self, id: PieceId, owner: StationId, silent: Set<StationId>) -> List<Seat> {
  if not @is_shared(id, owner) { return [Seat { station: owner }] }
  @roster.for_piece(@job, @job.pieces[id], silent)
}

// An absent workstation's pieces pass to the next one in the job's list.
pub fn Setup.stand_in(self, absent: StationId) -> StationId {
  StationId((Int(absent) + 1) % @job.workstations.size)
}

pub fn Setup.owner(self, piece: PieceId, absent: Set<StationId>) -> StationId {
  require absent.size < @job.workstations.size

  var owner = @plan[piece].owner
  while absent.has(owner) { owner = @stand_in(owner) }
  owner
}
