// What the designer reads after a run.
import unicode
import ./event { Event }
import ./job { Job, StationId }
import ./simulation { Ending, Simulation }

data Tally {
  solved: Int = 0,
  helped: Int = 0,
  refused: Int = 0,
  spilled: Int = 0,
  crashes: Int = 0,
}

pub type Report { tallies: SideTable<StationId, Tally> }

pub fn Report.new(job: Job) -> Report {
  Report { tallies: SideTable.filled(job.workstations, Tally {}) }
}

pub fn Report.record(edit self, event: Event) {
  edit tally = @tallies[event.station]
  match event.fact {
    :solved(_, _) => tally.solved += 1
    :computed(ticket, _, _) if ticket.owner != event.station => tally.helped += 1
    :refused(_, _, _) => tally.refused += 1
    :spilled(_) => tally.spilled += 1
    :crashed => tally.crashes += 1
    else => {}
  }
}

pub fn Report.render(self, simulation: Simulation, ending: Ending) -> Text {
  "{headline(simulation, ending)}\n{@workstation_table(simulation)}"
}

fn headline(simulation: Simulation, ending: Ending) -> Text {
  job = simulation.setup.job
  root = job.pieces[job.root()].name
  outcome = match ending {
    :solved(by) => "Solved {root} at tick {simulation.now}, on {job.workstations[by].name}."
    :stalled => "Gave up on {root} at tick {simulation.now}."
  }

  "{outcome}\nMessages: {simulation.network.sent} sent, {simulation.network.lost} lost.\n"
}

fn Report.workstation_table(self, simulation: Simulation) -> Text {
  var rows: List<List<Text>> = [
    ["Workstation", "Peak memory", "Solved", "Helped", "Refused", "Spilled", "Crashes"],
  ]

  for id: StationId, workstation in simulation.setup.job.workstations {
    Tally { solved, helped, refused, spilled, crashes } = @tallies[id]
    var row: List<Text> = [
      workstation.name,
      "{simulation.machines[id].peak()} of {workstation.memory}",
    ]
    for count in [solved, helped, refused, spilled, crashes] { row.push("{count}") }
    rows.push(row)
  }

  unicode.format_table(rows, [:left, :right, :right, :right, :right, :right, :right])
}
