# Notes

## Rules that must always hold
1. No calculation starts before all its inputs exist and every helper has reserved memory for it.
2. Each row of a calculation goes to exactly one helper. In a team with no avoided helper, each
   share is in proportion to the room that its helper reported.
3. No workstation ever holds more than its memory.
4. An owner that has to wait gives back every reservation that it has, and memory never stays
   reserved for an owner that has crashed or moved on.
5. The root gets solved despite refusals, crashes and lost messages, as long as the workstations
   that remain have the memory for it and can hear each other, short of the heavy loss that
   README.md's Limits describe.
6. The report is honest: its peaks are the real peaks, and what held up the root adds up to the time
   that the root took, with each tick under exactly one cause, its real one by the rules here and in
   README.md. A run in which nobody crashes or is presumed down has no Outages.
7. A hopeless run ends, and the reasons that it gives are true and hold up the root. It names only
   pieces that the root still lacks, and if any of those has its inputs and doesn't fit, it names at
   least one such.
8. The usage is honest too. Every tick of every workstation is in exactly one of the six columns,
   its real one. Paced adds up to the critical path's Computing, Disk and Queued. What's given for a
   peak was really held all at once, and adds up to that peak.
9. Looking changes nothing: the trace, the report and the exit code are the same with `--usage` as
   without.
10. An avoided workstation never gets a shared piece's rows that the others in touch could hold,
    however roomy it is, and however busy they are for now.

## Other rules

### Pieces and teams
- A piece is a joint if the work in and below it is more than half of one workstation's even share,
  or if it or a piece below it fits on no single workstation. The rest form the subtrees.
- A joint seeks one helper for every `--rows-per-helper` rows, roomiest first, and more if the rows
  need them. Its owner may or may not be one. An owner does a joint of no more rows than that alone,
  like a subtree's piece, unless it's too large for the owner's memory.
- An owner works on at most one joint and one subtree piece at a time. A workstation computes one
  share at a time, in the order that they were started.
- A piece that wouldn't fit in all the workstations that are in touch makes way for any that would.
- After a refusal or a missing answer, the owner pauses for a random time before it tries again.
- A helper can crash after it grants and before the start, which no owner can know. It then computes
  nothing, and the attempt is abandoned.

### Summaries
- Every finished summary is also saved to the workstation's disk, which survives a crash.
  Reservations and calculations under way don't.
- Summaries are spilled to disk if there's no room to keep one, or if a piece wouldn't fit even
  after every reservation ended. Reading one back adds its size to the piece's work.
- Only a piece's current owner is asked for its summary, and solves it again if need be. If it no
  longer fits, the run stalls even if another workstation has a copy.
- An owner asks again for up to 32 missing inputs a round.

### Crashes and the network
- A message takes from 1 to `--max-delay` ticks, whatever its size.
- A workstation is presumed down after `--missed-reports` rounds and a round trip of silence, and
  its pieces go to the next one in the job's list until it's heard again. A reservation that isn't
  renewed lapses after the same time.
- Crashes that overlap or touch are one outage, and nothing restarts a workstation that has crashed
  for good.

### The critical path
- A failed attempt and the pause after it are put down to what made it fail. A helper's crash in the
  tick that the attempt opens isn't during it, since crashes come first in a tick. Nor is an earlier
  one, even if the helper only restarts during it.
- A piece that's set aside is waiting for its turn, which is Queued. Besides README.md's rule, a
  wait for room or for a turn goes to Outages while the workstations that are up, and in touch with
  the owner, couldn't hold the piece even if they were empty.
- In a wait for a turn, as in a wait for room, an avoided workstation counts only up to the rows
  that are left over for it at that tick, even if it's presumed down.
- A wait for helpers or for an input goes to Outages until everyone that it needs is back, or has
  been given up on. The rest goes to Messages, including an input's wait to be asked for again.
- The wait for the path's leaf to be asked for goes to Outages if an owner on the path had been
  presumed down by then, just as README.md says it does after a crash.
- A path of over 20 pieces lists its 20 slowest, and adds up the rest in one row.

### Giving up
- A run stalls if no restart is still to come, and either everyone is down, or nothing has been
  solved, delivered, crashed or restarted for 100 timeouts and one more for each workstation. Each
  refused attempt in that time adds another, up to the square of the number of workstations. Time in
  which a calculation is running doesn't count, until its owner has started it 100 times in vain.
- A run that would pass tick 10^18 is given up on.
- A stall is put down to the workstations that are down, and to the pieces that don't fit in the
  rest: those that are being tried, or else the first in depth-first order that's waiting its turn.
  If there's no such piece, it's put down to those that have failed to get helpers.
- The root lacks a piece if it lacks that piece's parent, and neither one's owner has its summary.
  A piece is named as too large only if its real owners, who are up, lack it. A failure to get
  helpers is also named if that workstation's own view lacks the piece.

### The usage
- A workstation has to solve a piece from when it takes it on until it has the summary, drops the
  piece or crashes. A leaf that it hasn't been asked for yet leaves it Idle.
- Wasted goes by the attempt. Of two that solve a piece in the same tick, the last is the later one
  in the trace. If a helper restarts and computes its share again for the last attempt, both times
  count as Helping.
- Each reservation is an item of its own in a peak, even if two are for the same piece.
- A run of few events stays quick with `--usage`, however many ticks it lasts, and a run without it
  doesn't pay for it.

### Mistakes in a job or an option
- An input that names no piece is reported ahead of any complaint about roots, cycles or an input
  that's used twice. Of several, the first in the file is named.
- An unknown name in `--crash` is reported ahead of one in `--avoid`. Of several, the first is
  named.
