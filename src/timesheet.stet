// Adds up where one workstation's time went. The cost is in its changes of activity, not its ticks.
import ./event { Activity }
import ./job { PieceId, StationId }
import ./protocol { Tick, Ticket }

pub table Column | heading: Str {
  own            | "Own"
  helping        | "Helping"
  wasted         | "Wasted"
  waiting        | "Waiting"
  idle           | "Idle"
  down           | "Down"
}

// The last attempt to solve each piece.
pub type Solutions = Map<PieceId, Ticket>

pub type Timesheet {
  activity: Activity = :idle,
  since: Tick = 0,
  // The ticks before `since`. Which attempts were wasted isn't known until the run is over.
  spent: Map<Activity, Int> = Map(),
}
  claim @spent.values().sum() == @since

pub fn Timesheet.new() -> Timesheet { Timesheet {} }

// A tick goes to the activity that it ends with.
pub fn Timesheet.switch(edit self, at: Tick, activity: Activity) {
  require at >= @since
  claim @activity == activity and @since == at
  claim every each: Activity {
    (@spent.get(each) else 0)
      == ((old @spent).get(each) else 0) + if each == old @activity { at - old @since } else { 0 }
  }

  @spent.get_or_insert(@activity, 0) += at - @since
  @activity = activity
  @since = at
}

// Counts the ticks from 0 up to, but not including, `end`. The result is in the columns' order.
pub fn Timesheet.totals(self, me: StationId, solutions: Solutions, end: Tick) -> List<Int> {
  require end >= @since
  claim result.size == Column.all.size and result.sum() == end

  var totals = List.filled(Column.all.size, 0)
  for activity, ticks in @spent {
    invariant totals.sum() + _rest.entry_list().sum(entry => entry.value) == @since

    totals[Int(column_of(activity, me, solutions))] += ticks
  }

  totals[Int(column_of(@activity, me, solutions))] += end - @since
  totals
}

fn column_of(activity: Activity, me: StationId, solutions: Solutions) -> Column {
  match activity {
    :down => :down
    :computing(ticket) if solutions.get(ticket.piece) != ticket => :wasted
    :computing(ticket) => if ticket.owner == me { :own } else { :helping }
    :waiting => :waiting
    :idle => :idle
  }
}
