// Where each workstation's time and memory went, for --usage. It needs a detailed run's events.
import unicode
import ./event { Event }
import ./history { Leg }
import ./job { Job, StationId }
import ./protocol { Tick }
import ./timesheet { Column, Solutions, Timesheet }

type Paced = SideTable<StationId, Int>

pub type Usage {
  job: read Job,
  timesheets: SideTable<StationId, Timesheet>,
  solutions: Solutions = Map(),
}

pub fn Usage.new(job: Job) -> Usage {
  Usage { job, timesheets: SideTable.filled(job.workstations, Timesheet()) }
}

pub fn Usage.record(edit self, event: Event) {
  Event { at, station, fact } = event
  match fact {
    :activity_changed(activity) => @timesheets[station].switch(at, activity)
    :solved(ticket, _) => @solutions[ticket.piece] = ticket
    else => {}
  }
}

pub fn Usage.render(self, end: Tick, path: List<Leg>?) -> Text {
  @time_table(end, path.map(legs => deal_out(legs, @job)))
}

// Gives the path's Computing, Disk and Queued ticks to the workstations that set its pace.
fn deal_out(legs: [Leg], job: Job) -> Paced {
  var paced = Paced.filled(job.workstations, 0)
  for leg in legs {
    paced[leg.pacer.station] += leg.ticks[:computing] + leg.ticks[:disk] + leg.pacer.queued
    paced[leg.station] += leg.ticks[:queued] - leg.pacer.queued
  }

  paced
}

fn Usage.time_table(self, end: Tick, paced: Paced?) -> Text {
  var rows: List<List<Text>> = [["Time of"]]
  rows[0] += Column.all.map(column => "{column.heading}")
  if paced is not none { rows[0].push("Paced") }
  for id: StationId, workstation in @job.workstations {
    var row: List<Text> = [workstation.name]
    for column in Column.all {
      row.push("{@timesheets[id].ticks(column, id, @solutions, end)}")
    }

    if paced is some(ticks) { row.push("{ticks[id]}") }
    rows.push(row)
  }

  var alignments: List<unicode.Align> = [:left]
  alignments.grow_to(rows[0].size, :right)
  unicode.format_table(rows, alignments)
}
