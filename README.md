# worktree

Simulates workstations that solve a large structure piece by piece, up a tree. Each owns whole
subtrees near the bottom, and recruits helpers for the big joints near the top, going by memory
reports that are always a little stale. SPEC.md has the brief, and NOTES.md the rules and choices.

    stet build
    tmp/main examples/frame.json

```
Solved frame at tick 485, on birch.
Messages: 862 sent, 0 lost.

Workstation   Peak memory  Solved  Helped  Refused  Spilled  Crashes
ash          1196 of 1200       4       2        0        0        0
birch          866 of 900       5       0        1        0        0
cedar          786 of 800       3       3        0        0        0
elm            588 of 600       3       2        0        0        0

Critical path  Owner  Solved at  Computing  Queued  No room  Refused  Messages
left-rafter    cedar         74         40      30        0        0         4
left-beam      cedar        124         50       0        0        0         0
left           ash          323        105       0       57       25        12
frame          birch        485        135       0       15        0        12
Total                                  330      30       72       25        28

The root was held up most by waiting for room, above all at left.
```

The critical path follows the input that came last, and gives a cause for every tick of the run.
A cause with no ticks has no column. The last line names the largest cause other than computing,
and the earlier column wins a tie.

An attempt in which a helper lost its rows goes to Outages, with the pause after it, only if that
helper crashed during the attempt, or the owner presumes it down. Otherwise it goes to Messages.

Of the share that times a piece, Computing is the ticks that it would have taken with nothing to
read back, and Disk is the rest. It makes no difference whether a spill or a crash left a summary
only on disk.

A tick of waiting for room goes to Outages if, as things really stand at the end of that tick, both
of these are true:
- The piece's rows don't fit in the free room of the workstations that it may use and that are up.
  A shared piece may use every workstation that its owner isn't passing over for `--avoid`, and any
  other only its owner. An avoided workstation's room counts only up to the rows that it may take.
- They would fit if those of them that are down were up and empty, and every reservation were freed
  whose owner has crashed since asking for it, restarted or not.

That rule has a limit: nobody can know what would have happened without the crash, so it looks at
one tick and no further. Outages may get a wait that would have come anyway, since a workstation
that's down might have been full. No room may keep one that a crash led to, as when the room is
taken by work that's being done again, or is free but not yet reported.

To add faults, or to watch each reservation, refusal and release:

    tmp/main examples/frame.json --loss 10 --crash elm@100 --crash ash@150+30
    tmp/main examples/frame.json --seed 2 --trace

In the first, a tenth of the messages are lost, elm crashes for good at tick 100, and ash is down
for 30 ticks. `--help` lists the other options. The exit code is 0 if the root was solved, 1 if the
run was given up on, and 2 if the job or an option is wrong.

A run that stalls says which workstations are down, and names only pieces that the root still lacks.
If any of those has its inputs and doesn't fit, at least one is named, so there may be others.

## Where the time and memory went

`--usage` adds this after the report, whether the run was solved or given up on:

```
Time of  Own  Helping  Wasted  Waiting  Idle  Down  Paced
ash      154      215       0       91    25     0    135
birch    266        0       0      108   111     0      0
cedar    120      274       0       38    53     0    225
elm      120      163       0       30   172     0      0

Peak of  Largest item   Its size  Reserved  Summaries  At tick
ash      rows of right       714      1026        170      210
birch    rows of right       696       696        170      124
cedar    rows of left        396       786          0      131
elm      rows of left        588       588          0      211

Spread evenly, the work would end at tick 326.
The pace was set most by cedar.
```

Each tick before the one in the report's first line goes to the first of these that fits, as things
really stand at the end of that tick:
- **Down.** The workstation has crashed, and not restarted.
- **Wasted.** It's computing a share of any attempt but the last one to solve that piece. That takes
  in attempts that were abandoned, cut short by a crash or unfinished when the run ended, and a
  piece that was later solved again.
- **Own.** It's computing a share of its own attempt.
- **Helping.** It's computing a share of another workstation's attempt.
- **Waiting.** It holds a reservation, for any owner, or has all the inputs of a piece that it still
  has to solve.
- **Idle.** Anything else.

Here computing includes reading summaries back. A share that's waiting its turn isn't being
computed.

Paced deals out the Computing, Disk and Queued ticks of the whole critical path. A piece's Computing
and Disk go to the workstation whose share times it, and so do the Queued ticks in which that share
had been started and was waiting its turn there. Its other Queued ticks go to its owner. The last
line names the largest Paced, and the earlier workstation wins a tie. A run that was given up on has
no path, and so has neither the column nor that line.

The second table describes the first moment at which each workstation held its peak, even if that
was over within the tick, or came before a crash. Of items that tie for the largest, rows come
before a summary, and then the piece whose name is first in ASCII order. A workstation that never
held anything has `nothing` and zeros.

"Spread evenly" is all the pieces' work over all the workstations' speed, rounded up, whatever
crashed.

## Passing over a slow workstation

Teams go by room alone, so a slow workstation with plenty of memory gets the largest shares, and
sets the pace. `--avoid NAME` keeps it out of them, and can be repeated:

    tmp/main examples/frame.json --avoid cedar --usage

An owner then picks a shared piece's team from the others, by the usual rules, and waits for their
room if they're busy. An avoided owner passes over itself too, and still runs the attempt. In every
other way an avoided workstation is an ordinary one. It owns the same pieces, does those that aren't
shared by itself, takes over from one that's presumed down, and counts in the tables and in "Spread
evenly".

There's one exception, so that the root still gets solved. If the others that are in touch couldn't
hold a piece even when empty, as few avoided workstations join them as will make it fit, the largest
memory first. Each takes only the rows that the others in touch, and those called on before it,
couldn't hold when empty. So everyone but the last is filled, and the owner waits for that room, as
for any piece that only just fits. In the example, cedar takes the 16 rows of `frame` that don't fit
without it.

## Limits

- **Heavy loss can stall a run that has the memory to finish.** A shared piece is done again
  whenever one helper is lost, so a long one may never finish. Nor may a short one if its team is
  large: with 64 helpers and `--missed-reports 5`, that happens from 35% loss.
- **Even a short outage can give an avoided workstation a whole piece.** Nobody waits for a
  workstation that's presumed down, and an attempt keeps its team when that one comes back.
- **A one-tick crash can take the blame for a long wait.** If an owner on the critical path has
  crashed by the time that the path's leaf is asked for, all of that wait goes to Outages, even if
  lost messages caused it.
- **A crash can cost more than Outages shows.** Waiting behind work that's being done again after a
  crash shows as Queued.

## A job

```json
{
  "workstations": [{"name": "ash", "memory": 900, "speed": 2}, {"name": "elm", "memory": 500}],
  "pieces": [
    {"name": "truss", "rows": 300, "row_memory": 4, "work": 600, "summary": 10, "inputs": ["tie"]},
    {"name": "tie", "rows": 50, "row_memory": 3, "work": 80, "summary": 40}
  ]
}
```

A piece needs `rows` times `row_memory` while it's calculated, and leaves a `summary` of that size
for its parent. A workstation does `speed` work in a tick, or 1 if that's left out. Each number is a
whole one from 1 to 10^12.

Every report is simulated, so a run costs about ticks / `--report-every` × workstations² messages,
at several million a second. A tree of 100,000 pieces on 64 workstations takes about a second. If
pieces or messages take millions of ticks, raise `--report-every` to match.

Each time that a workstation presumes another down or hears from it again, it asks afresh for every
input that it's still waiting for, and `--trace` lists every piece that it has taken on. Each
attempt goes through its piece's inputs. So on a very bad network, a piece with 100,000 inputs can
still make for a longer run.

## The code

A workstation's rules see nothing but the job, the time and their own messages.

| In src/ | What it does |
|-|-|
| job, plan, roster, setup | The tree, who owns each piece, who may help with it, and the timeouts |
| protocol, turn, event | The messages, and what a workstation may see, send and note |
| station | One workstation, made of the next two rows |
| agenda, backlog, calculation, attempt, team | As an owner: what's ready, when to try, recruiting, and dividing rows |
| helper, memory, stock, peers | As a helper: reserving and computing. What it believes about the others |
| simulation, network, watchdog | The clock, crashes, delays and losses, and when to give up |
| history, absences, stall, report, narration | The critical path, why a run stalled, the report and the trace |
| usage, timesheet, holdings | Where each workstation's time and memory went |
| main, options | The command |

## What's proved, and what's only tested

The proofs are about single decisions of one workstation, and about sums. What happens over a whole
run is only tested, and that includes that the root gets solved.

Proved, about one workstation's decisions:
- **Teams.** A candidate's room is what it reported, though an avoided one's may count for less. An
  owner that looks for a team finds one whenever that room adds up to enough. It takes the roomiest,
  as many as are wanted or needed. Their row ranges cover every row exactly once, and each fits its
  helper's room and is less than a row from exact proportion to it. Every helper is asked for its
  own rows and their part of the work. Only tested: who the candidates are (but see Avoiding), how
  many are wanted, that the reports are the latest, and the extra work of reading inputs back from
  disk.
- **Avoiding.** An avoided workstation isn't a candidate for a shared piece while the others that
  are in touch could hold it when empty, however busy they are. If they couldn't, the avoided
  candidates' room counts for no more rows in all than the others lack. If all that are in touch
  could hold the piece, so could those that it's allowed to use, within their limits, and they
  include everyone who isn't avoided. Only tested: which pieces count as shared, that the allowed
  ones become candidates for all the rows that they're allowed, which avoided ones are called on and
  in what order, and that the names given to `--avoid` are the ones avoided.
- **Memory.** A workstation's reservations and summaries never add up to more than its memory, and
  its peak since it last started is the most that they've added up to. That each summary is counted,
  at its real size, is only tested.
- **Helpers.** A helper answers `granted` only while it holds the reservation. It grants a new
  request that fits, at the size of its rows. A release frees that reservation and no other. Every
  reservation has a time limit, and when the helper checks them, it frees just those whose time is
  up.
- **Starting.** An owner tells a team to start only once it has noted a grant from every helper, and
  then tells each one that hasn't finished. It notes a grant only when that helper sends one. Only
  tested: that no grant is overlooked, and that a helper which hasn't crashed still has the memory
  at the start.
- **Finishing.** An attempt is finished only when every helper has answered `done`, and the last of
  those answers finishes it.
- **Abandoning.** An owner abandons an attempt if a helper that hasn't finished refuses, or answers
  that it has lost its rows, or if the owner finds a grant still missing after the deadline. It
  sends a release to every helper whenever it abandons an attempt or cancels the piece, and never
  goes back to waiting without doing so. That it abandons an attempt whose helper has gone silent,
  as after a crash, is only tested.

Two things are only tested for all of these. One is timing: that time limits and deadlines are the
right length, that owners and helpers check when they should, and that a share takes the right time.
The other is whom a workstation presumes to be down.

Proved, about how `--usage` adds up:
- **Time.** A workstation's six columns add up to the tick that they're counted to. The ticks
  between two changes of activity all go to the earlier activity. That each tick lands in the right
  column is only tested.
- **Paced** adds up to the critical path's Computing, Disk and Queued. Who gets each tick is only
  tested.
- **Peaks.** Of the items that `--usage` is told about, it keeps just those that were held at the
  first moment that their total was highest, with that moment's tick. Only tested: that it's told of
  every item, so that this is the report's peak, and the table's largest item and two totals.

Also proved: the clock never passes tick 10^18. That adding a time to it doesn't overflow is checked
as it runs.

Checked as each calculation begins, and not proved: all its inputs are on the owner's disk.

Also only tested: that each reply reaches the right attempt, the checks on a job, who owns each
piece and which is next, the critical path and its causes, when a run gives up and why, and all
that's printed. test/speed.sh times runs of 100,000 pieces.
The tests below run generated jobs, with crashes and lost messages. They also run them with
`--avoid`, though history.tests does so only in its check for no Outages:

| In src/ | What it checks |
|-|-|
| audit.tests | At every step: helpers hold their memory at each start, no reservation or summary is left behind, and peaks are right across crashes. The root gets solved, at up to 40% loss if its pieces are short and its teams small |
| audit_teams.tests | Reports are true when sent, and each team follows the reports that had reached its owner. An avoided helper gets only the rows that those ahead of it couldn't hold |
| audit_shares.tests | A share takes the time that its rows and its helper's speed call for, and waits its turn |
| causes.tests | Each leg of the critical path has the causes that a tick-by-tick model gives it |
| history.tests | The path adds up, and no piece computes or reads for longer than its sizes could take. A long outage isn't blamed on anything else, and there are no Outages unless someone crashes or is presumed down. In a small job a network that loses nothing is never blamed for a long wait |
| simulation.tests | With no loss, a run that can be solved is, even if it's crowded or wide, and one that gives up has solved all that it could. No run sits idle for long |
| usage.tests | All that `--usage` prints is what a model gives that looks inside each workstation at every step and tick. The trace and the report are the same with it as without |
| report.tests | The printed peaks, counts and path are what an observer saw. A hopeless run ends on time, and its reasons are true, and name only pieces that the root lacks |
