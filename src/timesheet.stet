// Adds up where one workstation's time went. The cost is in its changes of activity, not its ticks.
import ./event { Activity }
import ./job { PieceId, StationId }
import ./protocol { Tick, Ticket }

pub table Column | heading: Str {
  own            | "Own"
  helping        | "Helping"
  wasted         | "Wasted"
  waiting        | "Waiting"
  idle           | "Idle"
  down           | "Down"
}

// The last attempt to solve each piece.
pub type Solutions = Map<PieceId, Ticket>

pub type Timesheet {
  activity: Activity = :idle,
  since: Tick = 0,
  // The ticks before `since`. Which attempts were wasted isn't known until the run is over.
  spent: Map<Activity, Int> = Map(),
}

pub fn Timesheet.new() -> Timesheet { Timesheet {} }

// A tick goes to the activity that it ends with.
pub fn Timesheet.switch(edit self, at: Tick, activity: Activity) {
  require at >= @since

  @spent.get_or_insert(@activity, 0) += at - @since
  @activity = activity
  @since = at
}

// Counts the column's ticks from 0 up to, but not including, `end`.
pub fn Timesheet.ticks(
  self,
  column: Column,
  me: StationId,
  solutions: Solutions,
  end: Tick,
) -> Int {
  var ticks = if column_of(@activity, me, solutions) == column { end - @since } else { 0 }
  for activity, spent in @spent {
    if column_of(activity, me, solutions) == column { ticks += spent }
  }

  ticks
}

fn column_of(activity: Activity, me: StationId, solutions: Solutions) -> Column {
  match activity {
    :down => :down
    :computing(ticket) if solutions.get(ticket.piece) != ticket => :wasted
    :computing(ticket) => if ticket.owner == me { :own } else { :helping }
    :waiting => :waiting
    :idle => :idle
  }
}
