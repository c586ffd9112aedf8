// Where each workstation's time and memory went, for --usage. It needs a detailed run's events.
import unicode
import ./event { Event }
import ./job { Job, StationId }
import ./protocol { Tick }
import ./timesheet { Column, Solutions, Timesheet }

pub type Usage {
  job: read Job,
  timesheets: SideTable<StationId, Timesheet>,
  solutions: Solutions = Map(),
}

pub fn Usage.new(job: Job) -> Usage {
  Usage { job, timesheets: SideTable.filled(job.workstations, Timesheet()) }
}

pub fn Usage.record(edit self, event: Event) {
  Event { at, station, fact } = event
  match fact {
    :activity_changed(activity) => @timesheets[station].switch(at, activity)
    :solved(ticket, _) => @solutions[ticket.piece] = ticket
    else => {}
  }
}

pub fn Usage.render(self, end: Tick) -> Text { @time_table(end) }

fn Usage.time_table(self, end: Tick) -> Text {
  var rows: List<List<Text>> = [["Time of"]]
  rows[0] += Column.all.map(column => "{column.heading}")
  for id: StationId, workstation in @job.workstations {
    var row: List<Text> = [workstation.name]
    for column in Column.all {
      row.push("{@timesheets[id].ticks(column, id, @solutions, end)}")
    }

    rows.push(row)
  }

  var alignments: List<unicode.Align> = [:left]
  alignments.grow_to(rows[0].size, :right)
  unicode.format_table(rows, alignments)
}
