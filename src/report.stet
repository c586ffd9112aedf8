// What the designer reads after a run.
import unicode
import ./cause { Cause }
import ./critical_path { Leg }
import ./event { Event }
import ./history { History }
import ./job { Job, StationId }
import ./simulation { Ending, Simulation, last_tick }
import ./stall

// Of a longer critical path, only the slowest pieces are listed.
const most_legs_listed = 20

data Tally {
  solved: Int = 0,
  helped: Int = 0,
  refused: Int = 0,
  spilled: Int = 0,
  crashes: Int = 0,
}

pub type Report { tallies: SideTable<StationId, Tally>, history: History }

// The report's text, and the critical path that it describes. A run that was given up on has none.
pub data Conclusion { text: Text, path: List<Leg>? = none }

pub fn Report.new(job: Job) -> Report {
  Report { tallies: SideTable.filled(job.workstations, Tally {}), history: History(job) }
}

pub fn Report.record(edit self, event: Event) {
  @history.record(event)
  edit tally = @tallies[event.station]
  match event.fact {
    :solved(_, _) => tally.solved += 1
    :computed(ticket, _, _) if ticket.owner != event.station => tally.helped += 1
    :refused(_, _, _) => tally.refused += 1
    :spilled(_) => tally.spilled += 1
    :crashed => tally.crashes += 1
    else => {}
  }
}

pub fn Report.conclude(self, simulation: Simulation, ending: Ending) -> Conclusion {
  setup = simulation.setup
  opening = "{headline(simulation, ending)}\n{@workstation_table(simulation)}\n"
  match ending {
    :solved(by) => {
      path = critical_path.find(setup, @history, by)
      Conclusion { text: opening + explain_path(setup.job, path), path }
    }
    :stalled => Conclusion { text: opening + explain_stall(simulation) }
    :out_of_time => Conclusion {
      text: "{opening}The clock stops at tick {last_tick}. Give the times in larger units.\n",
    }
  }
}

fn headline(simulation: Simulation, ending: Ending) -> Text {
  job = simulation.setup.job
  root = job.pieces[job.root()].name
  outcome = match ending {
    :solved(by) => "Solved {root} at tick {simulation.now}, on {job.workstations[by].name}."
    :stalled | :out_of_time => "Gave up on {root} at tick {simulation.now}."
  }

  "{outcome}\nMessages: {simulation.network.sent} sent, {simulation.network.lost} lost.\n"
}

fn Report.workstation_table(self, simulation: Simulation) -> Text {
  var rows: List<List<Text>> = [
    ["Workstation", "Peak memory", "Solved", "Helped", "Refused", "Spilled", "Crashes"],
  ]

  for id: StationId, workstation in simulation.setup.job.workstations {
    Tally { solved, helped, refused, spilled, crashes } = @tallies[id]
    var row: List<Text> = [
      workstation.name,
      "{simulation.machines[id].peak()} of {workstation.memory}",
    ]
    for count in [solved, helped, refused, spilled, crashes] { row.push("{count}") }
    rows.push(row)
  }

  unicode.format_table(rows, [:left, :right, :right, :right, :right, :right, :right])
}

fn explain_path(job: Job, legs: [Leg]) -> Text {
  causes = Cause.all.filter(cause => total(legs, cause) > 0)
  slowest = legs.sorted_by(leg => -leg.ticks.values().sum())
  listed = slowest.first_items(most_legs_listed).sorted_by(leg => leg.end)
  others = slowest[listed.size..]

  var rows: List<List<Text>> = [["Critical path", "Owner", "Solved at"]]
  rows[0] += causes.map(cause => "{cause.heading}")
  for leg in listed {
    owner = job.workstations[leg.station].name
    rows.push(path_row([job.pieces[leg.piece].name, owner, "{leg.end}"], [leg], causes))
  }

  if not others.is_empty() {
    rows.push(path_row(["({others.size} more)", "", ""], others, causes))
  }

  rows.push(path_row(["Total", "", ""], legs, causes))

  var alignments: List<unicode.Align> = [:left, :left]
  alignments.grow_to(rows[0].size, :right)
  "{unicode.format_table(rows, alignments)}\n{verdict(job, legs)}"
}

fn path_row(take labels: List<Text>, legs: [Leg], causes: [Cause]) -> List<Text> {
  labels + causes.map(cause => "{total(legs, cause)}")
}

fn total(legs: [Leg], cause: Cause) -> Int { legs.sum(leg => leg.ticks[cause]) }

fn verdict(job: Job, legs: [Leg]) -> Text {
  delays = Cause.all.filter(cause => cause != :computing and total(legs, cause) > 0)
  worst = delays.max_by(cause => total(legs, cause))
    else return "Nothing held up the root but computing.\n"
  leg = legs.max_by(each => each.ticks[worst]) else panic("a path includes the root")
  place = job.pieces[leg.piece].name
  "The root was held up most by {worst.description}, above all at {place}.\n"
}

fn explain_stall(simulation: Simulation) -> Text {
  "What held up the root:\n  {stall.reasons(simulation).join("\n  ")}\n"
}
