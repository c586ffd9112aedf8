// Where each workstation's time and memory went, for --usage. It needs a detailed run's events.
import unicode
import ./critical_path { Leg }
import ./event { Event, Item }
import ./holdings { Holdings }
import ./job { Job, StationId }
import ./protocol { Tick }
import ./timesheet { Column, Solutions, Timesheet }

type Paced = SideTable<StationId, Int>

pub type Usage {
  job: read Job,
  timesheets: SideTable<StationId, Timesheet>,
  holdings: SideTable<StationId, Holdings>,
  solutions: Solutions = Map(),
}

pub fn Usage.new(job: Job) -> Usage {
  Usage {
    job,
    timesheets: SideTable.filled(job.workstations, Timesheet()),
    holdings: SideTable.filled(job.workstations, Holdings()),
  }
}

pub fn Usage.record(edit self, event: Event) {
  Event { at, station, fact } = event
  match fact {
    :activity_changed(activity) => @timesheets[station].switch(at, activity)
    :solved(ticket, _) => @solutions[ticket.piece] = ticket
    :reserved(ticket, size) => @holdings[station].hold(at, :rows(ticket), size)
    :kept_in_memory(piece) =>
      @holdings[station].hold(at, :summary(piece), @job.pieces[piece].summary)
    :freed(item) => @holdings[station].free(item)
    :crashed => @holdings[station].lose_all()
    else => {}
  }
}

pub fn Usage.render(self, end: Tick, path: List<Leg>?) -> Text {
  paced = path.map(legs => deal_out(legs, @job))
  "{@time_table(end, paced)}\n{@peak_table()}\n{closing_lines(@job, paced)}"
}

// Gives the path's Computing, Disk and Queued ticks to the workstations that set its pace.
fn deal_out(legs: [Leg], job: Job) -> Paced {
  claim result.items.sum()
    == legs.sum(leg => leg.ticks[:computing] + leg.ticks[:disk] + leg.ticks[:queued])

  var paced = Paced.filled(job.workstations, 0)
  for leg in legs {
    paced[leg.pacer.station] += leg.ticks[:computing] + leg.ticks[:disk] + leg.pacer.queued
    paced[leg.station] += leg.ticks[:queued] - leg.pacer.queued
  }

  paced
}

fn Usage.time_table(self, end: Tick, paced: Paced?) -> Text {
  var rows: List<List<Text>> = [["Time of"]]
  rows[0] += Column.all.map(column => "{column.heading}")
  if paced is not none { rows[0].push("Paced") }
  for id: StationId, workstation in @job.workstations {
    var row: List<Text> = [workstation.name]
    for ticks in @timesheets[id].totals(id, @solutions, end) { row.push("{ticks}") }
    if paced is some(ticks) { row.push("{ticks[id]}") }
    rows.push(row)
  }

  var alignments: List<unicode.Align> = [:left]
  alignments.grow_to(rows[0].size, :right)
  unicode.format_table(rows, alignments)
}

fn Usage.peak_table(self) -> Text {
  var rows: List<List<Text>> = [
    ["Peak of", "Largest item", "Its size", "Reserved", "Summaries", "At tick"],
  ]

  for id: StationId, workstation in @job.workstations {
    items = @holdings[id].at_peak.entry_list()
    reserved = items.filter(item => item.key is :rows(_)).sum(item => item.value)
    summaries = items.filter(item => item.key is :summary(_)).sum(item => item.value)

    // "rows of" sorts before "summary of", so the labels settle a tie.
    (label, size) = items
        .map(item => (describe(@job, item.key), Int(item.value)))
        .min_by(((label, size)) => (-size, label[..]))
      else ("nothing", 0)
    var row: List<Text> = [workstation.name, label]
    for number in [size, reserved, summaries, @holdings[id].peak_tick] { row.push("{number}") }
    rows.push(row)
  }

  unicode.format_table(rows, [:left, :left, :right, :right, :right, :right])
}

fn describe(job: Job, item: Item) -> Text {
  match item {
    :rows(ticket) => "rows of {job.pieces[ticket.piece].name}"
    :summary(piece) => "summary of {job.pieces[piece].name}"
  }
}

fn closing_lines(job: Job, paced: Paced?) -> Text {
  work = job.pieces.sum(piece => piece.work)
  speed = job.workstations.sum(workstation => workstation.speed)
  even = "Spread evenly, the work would end at tick {work.ceil_div(speed)}.\n"
  ticks = paced else return even
  most = job.station_ids().max_by(id => ticks[id]) else panic("a job has workstations")
  "{even}The pace was set most by {job.workstations[most].name}.\n"
}
