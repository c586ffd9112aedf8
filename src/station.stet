// A workstation, which is both an owner and a helper. It acts when a message comes or its alarm
// rings, and learns about the others only from their messages.
import random
import ./agenda { Agenda }
import ./calculation { Calculation }
import ./event { Activity }
import ./helper { Helper }
import ./job { PieceId, StationId }
import ./memory { Memory }
import ./peers { Peers }
import ./protocol { MemoryReport, Message, Reply, Tick, Ticket }
import ./stock { Stock }
import ./turn { Turn }

pub type Station {
  pub readonly memory: Memory,
  pub readonly agenda: Agenda,
  pub readonly peers: Peers,
  helper: Helper = Helper(),
  stock: Stock = Stock(),
  // At most one joint and one piece of a subtree, so that a joint's wait doesn't stop other work.
  pub readonly calculations: List<Calculation> = [],
  // A calculation that was canceled can't begin again in the same tick, or it might reuse a ticket.
  earliest_start: Tick = 0,
  next_round: Tick,
  rng: random.Rng,
}
  claim @helper.matches(@memory)
  claim every method { @memory.capacity == old @memory.capacity }

// Starts a workstation. After a crash, the summaries on its disk are all that it has.
pub fn Station.new(edit turn: Turn, take on_disk: Set<PieceId>, seed: u64) -> Station {
  claim result.memory.capacity == (old turn).setup.job.workstations[old turn.me].memory

  peers = Peers(turn)
  agenda = Agenda(edit turn, peers, on_disk)
  memory = Memory(turn.setup.job.workstations[turn.me].memory)
  Station { memory, agenda, peers, next_round: turn.now, rng: random.new(seed) }
}

pub fn Station.receive(edit self, edit turn: Turn, from: StationId, message: Message) {
  @handle(edit turn, from, message)

  // Reports are most of the traffic, so they're acted on together, in the next round.
  if message is not :report(_) { @settle(edit turn) }
}

// When `wake` next has to be called.
pub fn Station.alarm(self) -> Tick {
  var alarm = @next_round
  if @helper.busy_until() is some(end) { alarm = min(alarm, end) }
  for calculation in @calculations {
    if calculation.paused_until() is some(end) { alarm = min(alarm, end) }
  }

  alarm
}

// By the end of a tick, a workstation that has any piece ready has begun a calculation.
pub fn Station.activity(self) -> Activity {
  if @helper.busy_with() is some(ticket) { return :computing(ticket) }
  if @memory.reservations.is_empty() and @calculations.is_empty() { :idle } else { :waiting }
}

// A round gets a turn of its own, so the alarm may ring twice in one tick.
pub fn Station.wake(edit self, edit turn: Turn) {
  if turn.now >= @next_round and @helper.busy_until() != turn.now { return @do_round(edit turn) }
  @helper.finish_if_due(edit turn)
  @settle(edit turn)
}

fn Station.do_round(edit self, edit turn: Turn) {
  @next_round = turn.now + turn.setup.tuning.report_every
  @helper.review(edit turn, edit @memory)
  if @peers.review(edit turn) { @replan(edit turn) } else { @agenda.remind(edit turn, @peers) }
  for edit calculation in @calculations { calculation.chase(edit turn, edit @rng, @peers) }
  if @is_anyone_starved(turn) { @spill(edit turn) }
  @settle(edit turn)

  report = @report(turn.now)
  for id: StationId, _ in turn.setup.job.workstations {
    if id != turn.me { turn.send(id, :report(report)) }
  }
}

// Lets go of whatever isn't needed now that pieces have changed hands.
fn Station.replan(edit self, edit turn: Turn) {
  @agenda.rebuild(edit turn, @peers)
  for piece in @calculations.map(calculation => calculation.piece) {
    if not @agenda.has(turn.setup, piece) { @cancel(edit turn, piece) }
  }

  @stock.free_unneeded(edit turn, edit @memory, @agenda.taken)
}

fn Station.cancel(edit self, edit turn: Turn, piece: PieceId) {
  at = @calculations.find_where(calculation => calculation.piece == piece) else return
  @calculations.remove(at).cancel(edit turn)
  @earliest_start = turn.now + 1
  @read_own_mail(edit turn)
}

fn Station.handle(edit self, edit turn: Turn, from: StationId, message: Message) {
  claim if message is :release(ticket) { not @memory.reservations.has(ticket) }

  match message {
    :reserve(ticket, rows) => @helper.reserve(edit turn, edit @memory, ticket, rows)
    :start(ticket, work) => @helper.start(edit turn, ticket, work)
    :release(ticket) => @helper.release(edit turn, edit @memory, ticket)
    :reply(ticket, reply) => @hear(edit turn, ticket, from, reply)
    :report(report) => @peers.hear(turn.now, from, report)
    :want(piece) => @agenda.answer(edit turn, @peers, from, piece)
    :summary(piece) => if not @agenda.on_disk.has(piece) {
      @cancel(edit turn, piece)
      turn.note(:received(piece, from))
      @save(edit turn, piece)
    }
  }
}

fn Station.hear(edit self, edit turn: Turn, ticket: Ticket, helper: StationId, reply: Reply) {
  at = @calculations.find_where(calculation => calculation.ticket() == ticket) else {
    if reply is :granted | :done { turn.send(helper, :release(ticket)) }
    return
  }

  is_solved = @calculations[at].hear(edit turn, edit @rng, helper, reply)
  if not is_solved { return }
  @calculations.remove(at)
  turn.note(:solved(ticket, helper))

  // The owner's own rows go first, so that the summary can have their room.
  @helper.release(edit turn, edit @memory, ticket)
  @save(edit turn, ticket.piece)
}

// A summary always goes to disk, and stays in memory too if it will be used here.
fn Station.save(edit self, edit turn: Turn, piece: PieceId) {
  for input in turn.setup.job.pieces[piece].inputs { @stock.free(edit turn, edit @memory, input) }
  if turn.piece(piece).parent is some(parent) and @agenda.has(turn.setup, parent) {
    @stock.keep(edit turn, edit @memory, piece)
  }

  @agenda.save(edit turn, @peers, piece)
}

// Does all that can be done without waiting. A joint gets the first chance at any room.
fn Station.settle(edit self, edit turn: Turn) {
  @read_own_mail(edit turn)
  for is_joint in [true, false] {
    @make_way(edit turn, is_joint)
    at = @find_or_begin(turn, is_joint) else continue
    @peers.hear(turn.now, turn.me, @report(turn.now))
    @calculations[at].advance(edit turn, @peers, @memory)
    @read_own_mail(edit turn)
  }
}

// An owner recruits itself as it does anyone else, but those messages don't cross the network.
fn Station.read_own_mail(edit self, edit turn: Turn) {
  while turn.outbox.find_where(envelope => envelope.to == turn.me) is some(at) {
    envelope = turn.outbox.remove(at)
    @handle(edit turn, envelope.from, envelope.message)
  }
}

// A stranded piece may never fit again, and may no longer be wanted, so it mustn't block one that
// does fit. It stays on the agenda.
fn Station.make_way(edit self, edit turn: Turn, is_joint: Bool) {
  at = @find(turn, is_joint) else return
  piece = @calculations[at].piece
  if not @calculations[at].is_starved() or not @peers.is_stranded(turn, piece) { return }
  if @agenda.first_ready(turn, @peers, is_joint) is some(next)
      and not @peers.is_stranded(turn, next) {
    @calculations.remove(at).cancel(edit turn)
    turn.note(:set_aside(piece))
  }
}

fn Station.find(self, turn: Turn, is_joint: Bool) -> Int? {
  @calculations.find_where(each => turn.setup.plan[each.piece].is_joint == is_joint)
}

// Returns the position of the calculation of that kind, or none if there's nothing to calculate.
fn Station.find_or_begin(edit self, turn: Turn, is_joint: Bool) -> Int? {
  if @find(turn, is_joint) is some(at) { return at }
  piece = try @agenda.first_ready(turn, @peers, is_joint)
  @calculations.push(Calculation(turn, piece, @agenda.on_disk, @earliest_start))
  @calculations.size - 1
}

fn Station.report(self, now: Tick) -> MemoryReport {
  is_starved = @calculations.any(each => each.is_shared and each.is_starved())
  MemoryReport { sent: now, room: @memory.room(), reserved: @memory.reserved, is_starved }
}

fn Station.is_anyone_starved(self, turn: Turn) -> Bool {
  @calculations.any(each => each.is_starved())
    or @peers.in_touch.any(id => id != turn.me and @peers.report(id).is_starved)
}

// Frees every summary that no attempt is using.
fn Station.spill(edit self, edit turn: Turn) {
  under_way = @calculations.filter_map(each => each.ticket()?.piece)
  @stock.spill(edit turn, edit @memory, under_way)
}
