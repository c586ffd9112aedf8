# worktree

A large structure, such as a frame, can be analyzed piece by piece. Small regions are reduced to
summaries, and those are combined up a tree into ever larger calculations, until the root is solved.
worktree simulates a group of workstations doing that. It tells a designer how long the root would
take, how much memory each workstation would need, and what would hold the root up.

It does no real mathematics, since sizes of work and memory stand in for that. Each workstation owns
whole subtrees near the bottom. The pieces above those are called joints, and the owner of a big one
recruits helpers to share its rows, going by memory reports that are always a little stale. You can
also make workstations crash and the network lose messages.

## Writing a job

A job is a JSON file that lists the workstations and the pieces. This one is examples/truss.json:

```json
{
  "workstations": [
    {"name": "ash", "memory": 900, "speed": 2},
    {"name": "elm", "memory": 500}
  ],
  "pieces": [
    {"name": "truss", "rows": 300, "row_memory": 4, "work": 600, "summary": 10,
     "inputs": ["tie", "strut"]},
    {"name": "tie", "rows": 50, "row_memory": 3, "work": 80, "summary": 40},
    {"name": "strut", "rows": 60, "row_memory": 3, "work": 120, "summary": 30}
  ]
}
```

A workstation has some `memory`, and does `speed` work in each tick of the simulated clock, or 1 if
that's left out. A piece takes `work` to calculate, and needs `rows` times `row_memory` of memory
meanwhile. It can't start until its `inputs` are solved, and it leaves a `summary` of that size for
its parent. Here `truss` needs 1,200 memory, so the two workstations have to share it.

The pieces can come in any order, but they have to form one tree, and each has to fit in all the
workstations together. A row can't be split between workstations. Each number is a whole one from 1
to 10^12, and names are made of ASCII letters, digits, `-`, `_` and `.`.

## Running it

Build the program with `stet build`, which writes tmp/main. Then give it a job's file, or `-` to
read the job from standard input:

```
$ tmp/main examples/truss.json
Solved truss at tick 294, on elm.
Messages: 119 sent, 0 lost.

Workstation  Peak memory  Solved  Helped  Refused  Spilled  Crashes
ash           812 of 900       1       1        0        0        0
elm           458 of 500       2       0        0        0        0

Critical path  Owner  Solved at  Computing  Messages
tie            elm           80         80         0
truss          elm          294        203        11
Total                                  283        11

The root was held up most by slow or lost messages, above all at truss.
```

The exit code is 0 if the root was solved, 1 if the run was given up on, and 2 if the job or an
option is wrong. These are the main options, and `--help` lists the rest.

| Option | What it does |
|-|-|
| `--loss 10` | The network loses a tenth of the messages. |
| `--crash elm@100` | elm crashes for good at tick 100. This option can be repeated. |
| `--crash ash@150+30` | ash crashes at tick 150, and is down for 30 ticks. |
| `--seed 2` | Other delays and losses are drawn. The same seed always gives the same run. |
| `--trace` | Each reservation, refusal, release and other event is printed before the report. |
| `--usage` | The report is followed by where each workstation's time and memory went. |
| `--avoid cedar` | cedar is kept out of any team that can do without it. This can be repeated. |

## Reading the report

examples/frame.json is a larger job, whose joints compete for memory:

```
$ tmp/main examples/frame.json
Solved frame at tick 485, on birch.
Messages: 862 sent, 0 lost.

Workstation   Peak memory  Solved  Helped  Refused  Spilled  Crashes
ash          1196 of 1200       4       2        0        0        0
birch          866 of 900       5       0        1        0        0
cedar          786 of 800       3       3        0        0        0
elm            588 of 600       3       2        0        0        0

Critical path  Owner  Solved at  Computing  Queued  No room  Refused  Messages
left-rafter    cedar         74         40      30        0        0         4
left-beam      cedar        124         50       0        0        0         0
left           ash          323        105       0       57       25        12
frame          birch        485        135       0       15        0        12
Total                                  330      30       72       25        28

The root was held up most by waiting for room, above all at left.
```

The first table gives the most memory that each workstation held at once. It then counts the pieces
that it solved, the shares that it computed for other owners, the reservations that it refused, the
summaries that it spilled to disk for lack of room, and its crashes.

The second table is the critical path. That's the chain of pieces from a leaf up to the root, in
which each was the last input to reach the next. It gives one of these causes for every tick of the
run, so its totals add up to the tick in the first line. A cause with no ticks has no column.

| Cause | What was happening to the piece |
|-|-|
| Computing | It was being calculated. |
| Queued | It was waiting behind other work. |
| No room | It was waiting for memory to come free. |
| Disk | Its inputs were being read back from disk. |
| Refused | A helper refused to reserve memory, so its owner had to pause and try again. |
| Messages | It was waiting for messages that were slow or lost. |
| Outages | It was held up by a workstation that was down, or so silent that it was presumed down. |

The last line names the largest cause other than computing, and the piece that suffered most from
it. The earlier column wins a tie.

### When a run stalls

A run that's getting nowhere is given up on. In place of the critical path, the report says which
workstations are down and which pieces can't be finished. There may be more such pieces than it
names.

```
$ tmp/main examples/truss.json --crash elm@100
...
What held up the root:
  elm is down for good.
  ash can't finish truss: the workstations that are left can hold 225 of its 300 rows.
```

### Where the time and memory went

`--usage` adds this after the report, whether the run was solved or given up on:

```
$ tmp/main examples/frame.json --usage
...
Time of  Own  Helping  Wasted  Waiting  Idle  Down  Paced
ash      154      215       0       91    25     0    135
birch    266        0       0      108   111     0      0
cedar    120      274       0       38    53     0    225
elm      120      163       0       30   172     0      0

Peak of  Largest item   Its size  Reserved  Summaries  At tick
ash      rows of right       714      1026        170      210
birch    rows of right       696       696        170      124
cedar    rows of left        396       786          0      131
elm      rows of left        588       588          0      211

Spread evenly, the work would end at tick 326.
The pace was set most by cedar.
```

The first table says how each workstation spent its ticks, and Paced is how much of the critical
path went at its pace. The second table says what filled its memory at its peak.

Teams are chosen by room alone, so a slow workstation with plenty of memory gets the largest shares,
and sets the pace. If you see that, try the run again with `--avoid` and its name.

## The exact rules

SPEC.md has the brief. NOTES.md has the rules that must always hold, and those that this page leaves
out, such as which pieces are shared and when a run stalls.

A few words have a set meaning here. A piece is *shared* if its owner recruits a *team* of helpers
for it, and each helper's rows are its *share*. An *attempt* is one try at reserving the team's
memory and computing the piece. The share that *times* a piece is that of the helper that was heard
from last. A workstation is *in touch* with those that it doesn't presume to be down.

### The causes

An attempt in which a helper lost its rows goes to Outages, with the pause after it, only if that
helper crashed during the attempt, or the owner presumes it down. Otherwise it goes to Messages.

Of the share that times a piece, Computing is the ticks that it would have taken with nothing to
read back, and Disk is the rest. It makes no difference whether a spill or a crash left a summary
only on disk.

A tick of waiting for room goes to Outages if, as things really stand at the end of that tick, both
of these are true:
- The piece's rows don't fit in the free room of the workstations that it may use and that are up.
  A shared piece may use every workstation that its owner isn't passing over for `--avoid`, and any
  other only its owner. An avoided workstation's room counts only up to the rows that it may take.
- They would fit if those of them that are down were up and empty, and every reservation were freed
  whose owner has crashed since asking for it, restarted or not.

That rule has a limit: nobody can know what would have happened without the crash, so it looks at
one tick and no further. Outages may get a wait that would have come anyway, since a workstation
that's down might have been full. No room may keep one that a crash led to, as when the room is
taken by work that's being done again, or is free but not yet reported.

### The usage

Each tick before the one in the report's first line goes to the first of these that fits, as things
really stand at the end of that tick:
- **Down.** The workstation has crashed, and not restarted.
- **Wasted.** It's computing a share of any attempt but the last one to solve that piece. That takes
  in attempts that were abandoned, cut short by a crash or unfinished when the run ended, and a
  piece that was later solved again.
- **Own.** It's computing a share of its own attempt.
- **Helping.** It's computing a share of another workstation's attempt.
- **Waiting.** It holds a reservation, for any owner, or has all the inputs of a piece that it still
  has to solve.
- **Idle.** Anything else.

Here computing includes reading summaries back. A share that's waiting its turn isn't being
computed.

Paced deals out the Computing, Disk and Queued ticks of the whole critical path. A piece's Computing
and Disk go to the workstation whose share times it, and so do the Queued ticks in which that share
had been started and was waiting its turn there. Its other Queued ticks go to the workstation in
the path's Owner column. The last line names the largest Paced, and the earlier workstation wins a
tie. A run that was given up on has no path, and so has neither the column nor that line.

The table of peaks describes the first moment at which each workstation held its peak, even if that
was over within the tick, or came before a crash. Of items that tie for the largest, rows come
before a summary, and then the piece whose name is first in ASCII order. A workstation that never
held anything has `nothing` and zeros.

"Spread evenly" is all the pieces' work over all the workstations' speed, rounded up, whatever
crashed.

### Avoiding a workstation

With `--avoid`, an owner picks a shared piece's team from the other workstations, by the usual
rules, and waits for their room if they're busy. An avoided owner passes over itself too, and still
runs the attempt. In every other way an avoided workstation is an ordinary one. It owns the same
pieces, does those that aren't shared by itself, and takes over from one that's presumed down. It
spills its summaries even for a piece that passes it over, and counts in the tables and in "Spread
evenly".

There's one exception, so that the root still gets solved, even if everyone is avoided. If the
others that are in touch couldn't hold a piece even when empty, as few avoided workstations join
them as will make it fit. The largest memory comes first, and the earlier in the job on a tie. Each
takes only the rows that the others in touch, and those called on before it, couldn't hold when
empty. So everyone but the last is filled, however few helpers the piece seeks. The owner waits for
that room, and summaries in the way are spilled, as for any piece that only just fits. If cedar is
avoided in the frame, it takes the 16 rows of the root that don't fit without it.

## Limits

- **Heavy loss can stall a run that has the memory to finish.** A shared piece is done again
  whenever one helper is lost, so a long one may never finish. Nor may a short one if its team is
  large: with 64 helpers and `--missed-reports 5`, that happens from 35% loss.
- **Even a short outage can give an avoided workstation a whole piece.** Nobody waits for a
  workstation that's presumed down, and an attempt keeps its team when that one comes back.
- **A one-tick crash can take the blame for a long wait.** If an owner on the critical path has
  crashed by the time that the path's leaf is asked for, all of that wait goes to Outages, even if
  lost messages caused it.
- **A crash can cost more than Outages shows.** Waiting behind work that's being done again after a
  crash shows as Queued.
- **Large runs take longer.** Every report is simulated, so a run costs about ticks /
  `--report-every` × workstations² messages, at several million a second. A tree of 100,000 pieces
  on 64 workstations takes about a second. If pieces or messages take millions of ticks, raise
  `--report-every` to match.
- **On a very bad network, a piece with 100,000 inputs can make for a longer run still.** Each time
  that a workstation presumes another down or hears from it again, it asks afresh for every input
  that it's still waiting for, and `--trace` lists every piece that it has taken on. Each attempt
  also goes through its piece's inputs.

## What's proved, and what's only tested

The proofs are about single decisions of one workstation, and about sums. What happens over a whole
run is only tested, and that includes that the root gets solved.

Proved, about one workstation's decisions:
- **Teams.** A candidate's room is what it reported, though an avoided one's may count for less. An
  owner that looks for a team finds one whenever that room adds up to enough. It takes the roomiest,
  as many as are wanted or needed. Their row ranges cover every row exactly once, and each fits its
  helper's room and is less than a row from exact proportion to it. Every helper is asked for its
  own rows and their part of the work. Only tested: who the candidates are (but see Avoiding), how
  many are wanted, that the reports are the latest, and the extra work of reading inputs back from
  disk.
- **Avoiding.** An avoided workstation isn't a candidate for a shared piece while the others that
  are in touch could hold it when empty, however busy they are. If they couldn't, the avoided
  candidates' room counts for no more rows in all than the others lack. If all that are in touch
  could hold the piece, so could those that it's allowed to use, within their limits, and they
  include everyone who isn't avoided. Only tested: which pieces count as shared, that the allowed
  ones become candidates for all the rows that they're allowed, which avoided ones are called on and
  in what order, and that the names given to `--avoid` are the ones avoided.
- **Memory.** A workstation's reservations and summaries never add up to more than its memory, and
  its peak since it last started is the most that they've added up to. That each summary is counted,
  at its real size, is only tested.
- **Helpers.** A helper answers `granted` only while it holds the reservation. It grants a new
  request that fits, at the size of its rows. A release frees that reservation and no other. Every
  reservation has a time limit, and when the helper checks them, it frees just those whose time is
  up.
- **Starting.** An owner tells a team to start only once it has noted a grant from every helper, and
  then tells each one that hasn't finished. It notes a grant only when that helper sends one. Only
  tested: that no grant is overlooked, and that a helper which hasn't crashed still has the memory
  at the start.
- **Finishing.** An attempt is finished only when every helper has answered `done`, and the last of
  those answers finishes it.
- **Abandoning.** An owner abandons an attempt if a helper that hasn't finished refuses, or answers
  that it has lost its rows, or if the owner finds a grant still missing after the deadline. It
  sends a release to every helper whenever it abandons an attempt or cancels the piece, and never
  goes back to waiting without doing so. That it abandons an attempt whose helper has gone silent,
  as after a crash, is only tested.

Two things are only tested for all of these. One is timing: that time limits and deadlines are the
right length, that owners and helpers check when they should, and that a share takes the right time.
The other is whom a workstation presumes to be down.

Proved, about how `--usage` adds up:
- **Time.** A workstation's six columns add up to the tick that they're counted to. The ticks
  between two changes of activity all go to the earlier activity. That each tick lands in the right
  column is only tested.
- **Paced** adds up to the critical path's Computing, Disk and Queued. Who gets each tick is only
  tested.
- **Peaks.** Of the items that `--usage` is told about, it keeps just those that were held at the
  first moment that their total was highest, with that moment's tick. Only tested: that it's told of
  every item, so that this is the report's peak, and the table's largest item and two totals.

Also proved: the clock never passes tick 10^18. That adding a time to it doesn't overflow is checked
as it runs.

Checked as each calculation begins, and not proved: all its inputs are on the owner's disk.

Also only tested: that each reply reaches the right attempt, the checks on a job, who owns each
piece and which is next, the critical path and its causes, when a run gives up and why, and all
that's printed.

## The code

A workstation's rules see nothing but the job, the time and their own messages. The trace, the
report and the usage are worked out by observers, from the run's events and its final state.

| In src/ | What it has |
|-|-|
| main, options | The command |
| job, plan, roster, setup | The tree, who owns each piece, who may help with it, and the timeouts |
| protocol, turn, event | The messages, and what a workstation may see, send and note |
| station | One workstation, made of the next three rows |
| agenda, backlog, calculation, attempt, team | As an owner: what's ready, when to try, recruiting, and dividing rows |
| helper | As a helper: reserving and computing |
| memory, stock, peers | Its memory, the summaries that it keeps there, and what it believes about the others |
| simulation, network, watchdog | The clock, crashes, delays and losses, and when to give up |
| history, timeline, attendance, spells | The record of a run: what happened to each piece, and who was down when |
| critical_path, cause, absences | The critical path, its causes, and which waits go to outages |
| report, stall | The report, and why a run stalled |
| narration, listing | The trace, and the pieces that it lists as taken on and dropped |
| usage, timesheet, holdings | Where each workstation's time and memory went |

## The tests

`stet prove` checks the proofs, `stet test` runs the tests in src/, and `stet test --scripts` runs
those in test/ too. A module's own tests are in the .tests file of the same name.

These run the whole command, and check what it prints:

| In src/ | Its subject |
|-|-|
| main.tests | Reading a job, and passing each option on |
| main_refusals.tests | Jobs and options that are wrong |
| main_causes.tests | The critical path and its causes |
| main_stalls.tests | Runs that are given up on |
| main_trace.tests | `--trace`, and that it doesn't change the report |
| main_usage.tests | `--usage` |
| main_avoid.tests | `--avoid` |
| main_readme.tests | The examples on this page |

These run generated jobs, with crashes and lost messages. They also run them with `--avoid`, though
critical_path.tests does so only in its check for no Outages, and stall.tests does so for
report.tests.

| In src/ | What it checks |
|-|-|
| audit.tests | At every step: helpers hold their memory at each start, no reservation or summary is left behind, and peaks are right across crashes. The root gets solved, at up to 40% loss if its pieces are short and its teams small |
| audit_teams.tests | Reports are true when sent, and each team follows the reports that had reached its owner. An avoided helper gets only the rows that those ahead of it couldn't hold |
| audit_shares.tests | A share takes the time that its rows and its helper's speed call for, and waits its turn |
| causes.tests | Each leg of the critical path has the causes that a tick-by-tick model gives it |
| critical_path.tests | The path adds up, and no piece computes or reads for longer than its sizes could take. A long outage isn't blamed on anything else, and there are no Outages unless someone crashes or is presumed down. In a small job a network that loses nothing is never blamed for a long wait |
| simulation.tests | With no loss, a run that can be solved is, even if it's crowded or wide, and one that gives up has solved all that it could. No run sits idle for long |
| usage.tests | All that `--usage` prints is what a model gives that looks inside each workstation at every step and tick. The trace and the report are the same with it as without |
| report.tests | The printed peaks, counts and path are what an observer saw |
| stall.tests | A hopeless run ends on time, and its reasons are true, and name only pieces that the root lacks |

agenda.tests also compares an agenda and its trace with a slow model, as pieces change hands. Three
files only have helpers: drafts.tests writes jobs, samples.tests has shared jobs and draws random
runs, and search.tests finds things in a run's output and events.

| In test/ | What it does with the built program |
|-|-|
| run.sh | Checks its output and exit codes |
| endings.sh | Checks when it gives up on runs that are too large for the other tests |
| large.sh | Checks that the report and the usage add up, on jobs of up to 100,000 pieces |
| speed.sh | Times runs of 100,000 pieces, on bad networks and in crowded memory |
| jobs.sh | Writes the jobs for the three above |
