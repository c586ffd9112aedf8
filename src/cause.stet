// What a tick of the critical path can be put down to.
import ./event { Setback }

pub table Cause | heading: Str | description: Str {
  computing     | "Computing"  | "computing"
  queued        | "Queued"     | "waiting behind other work"
  room          | "No room"    | "waiting for room"
  disk          | "Disk"       | "reading summaries back from disk"
  refused       | "Refused"    | "refused reservations"
  messages      | "Messages"   | "slow or lost messages"
  outage        | "Outages"    | "workstations that were down or silent"
}

// A failed attempt, and the pause after it, are put down to whatever made it fail. A helper can't
// answer if it's down during the attempt, but only a crash during it can wipe out its rows.
pub table blame(setback: Setback, was_culprit_down: Bool, has_culprit_crashed: Bool) -> Cause {
  :refused                  | _    | _    => :refused
  :unanswered               | true | _    => :outage
  :forgotten                | _    | true => :outage
  :unanswered or :forgotten | _    | _    => :messages
  :silent or :unneeded      | _    | _    => :outage
}
