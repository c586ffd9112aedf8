# Notes

## Open questions
- **What survives a crash?** The spec doesn't say. Here every finished summary is also saved to the
  workstation's disk, which survives. Reservations and calculations under way don't.
- **Does a crashed workstation come back?** Either can be simulated, and others take over the
  pieces of one that stays silent.
- **What if waiting summaries fill the memory that a calculation needs?** Here they're spilled to
  disk, and reading them back costs time. The other choice would be to fail the job.

## Rules that must always hold
1. No calculation starts before all its inputs exist and every helper has reserved memory for it.
2. Each row of a calculation goes to exactly one helper, and a helper's share is in proportion to
   the room that it reported.
3. No workstation ever holds more than its memory.
4. An owner that has to wait gives back every reservation that it has, and memory never stays
   reserved for an owner that has crashed or moved on.
5. The root gets solved despite refusals, crashes and lost messages, as long as the workstations
   that remain have the memory for it and can hear each other.
6. The report is honest: its peaks are the real peaks, and what held up the root adds up to the time
   that the root took.
