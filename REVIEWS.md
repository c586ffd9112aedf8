# Reviews

The bugs below have since been fixed, except the second review's bug 2, which the owner has kept as
one of README.md's Limits.

## 2027-01-08, of f3fe013

Three bugs were found. None loses work or breaks the spec's rules on inputs, rows or reservations.

Tried, with nothing else found:
- 80,000 drawn runs through the built program, with up to 8 workstations, 12 crashes, 60% loss, odd
  timings and any set of workstations avoided. A separate checker read each trace and report for row
  ranges, inputs, reservations before a start, avoided helpers, peaks, sums and stalls. Nothing
  panicked, and no solvable run stalled below 40% loss.
- Jobs that are empty, cut short, doubled, linked or deeply nested, or have a BOM, CRLF, a repeated
  key or odd numbers. Odd names for `--avoid`, and options at their limits.
- Trees, chains and stars of 100,000 pieces, a tree with 500 crashes, and 63 of 64 avoided.

### Bugs

**1. Lost messages are reported as Outages, in a run that had no outage.** With this as deck.json:

```json
{"workstations": [{"name": "ash", "memory": 1000}, {"name": "birch", "memory": 1000}],
 "pieces": [{"name": "deck", "rows": 200, "row_memory": 4, "work": 20000, "summary": 10}]}
```

    tmp/main deck.json --loss 20 --missed-reports 5 --seed 14 --trace

- Right: the 2,722 ticks of the failed attempt and its pause go to Messages, and the verdict is
  "slow or lost messages". Nobody crashes or is presumed down, and every other message between the
  two arrives from tick 2630 to 2690. The trace shows six lost `start` messages, and then birch's
  reservation lapsing. NOTES.md puts a failed attempt down to what made it fail, and rule 6 asks
  for each tick's real cause.
- Seen: Messages 12, Outages 2722, and "The root was held up most by workstations that were down or
  silent". That sends a designer to the workstations when the network is at fault.
- Of seeds 1 to 300, 17 show Outages with nobody down or presumed down. It happens with the default
  timeouts too: `--loss 60 --seed 8` gives Messages 96 and Outages 9131.

**2. With `--avoid`, the avoided workstation gets every row because the other is busy for now.**

```json
{"workstations": [{"name": "fast", "memory": 1000, "speed": 100},
                  {"name": "slow", "memory": 4000, "speed": 1}],
 "pieces": [
  {"name": "top", "rows": 1, "row_memory": 1, "work": 1, "summary": 1, "inputs": ["deck", "tie"]},
  {"name": "deck", "rows": 101, "row_memory": 10, "work": 100000, "summary": 1, "inputs": ["pin"]},
  {"name": "pin", "rows": 1, "row_memory": 1, "work": 20, "summary": 1},
  {"name": "tie", "rows": 100, "row_memory": 10, "work": 3000, "summary": 1}]}
```

    tmp/main busy.json --avoid slow --max-delay 1 --trace

- Right: fast holds only 100 of deck's 101 rows, so slow has to join, but fast helps too. NOTES.md
  says of this case that "All the others then help too", and the ticket that "If the others are busy
  for now, the owner waits for their room". fast is free at tick 31. With shares by room, deck would
  be solved at about tick 79,000.
- Seen: `20  slow recruits for deck@20: slow 1-101`. fast gets no rows, and the root is solved at
  tick 100,021, just as it is without `--avoid`.

**3. A run on two workstations takes four minutes, where its messages call for under a second.** A
piece with many inputs is being computed, while another waits for nearly all the memory. This
Python prints the job, which is run with no options:

```python
import json
def piece(name, rows, work, inputs=[]):
    return dict(name=name, rows=rows, row_memory=1, work=work, summary=1, inputs=inputs)
leaves = [f"l{i}" for i in range(100000)]
print(json.dumps(dict(
    workstations=[dict(name=name, memory=200000, speed=10) for name in ["ash", "birch"]],
    pieces=[piece("top", 1, 1, ["deck", "big"]), piece("deck", 100, 50000000, leaves),
            piece("big", 399000, 1000, ["pin"]), piece("pin", 1, 2000000)]
        + [piece(name, 1, 1) for name in leaves])))
```

- Right: about a second. README.md puts a run's cost at its messages, several million a second, and
  this run sends 1.5 million. With 1,000 rows in `big` it lasts as many ticks, and takes 0.8 s.
- Seen: the right report, after 249 s. With 50,000 leaves and 9,000,000 work in `deck`, which is
  under a million ticks, it takes about 20 s against 0.2 s.

### For the owner to decide

README.md or NOTES.md names each of these gaps, so they aren't counted as bugs. In the first four,
fast, slow and deck are as in the ticket's case 1, and slow is avoided.

- **One row too many undoes `--avoid`.** A deck of 250 rows takes 1,000 ticks. One of 251 takes
  79,691, since slow gets 200 rows where one would do. This is NOTES.md's open question.
- **The roomiest avoided workstation is the one that's called on.** Add a third with memory 500 and
  speed 50, and avoid it too. It would be enough for that row, but slow is chosen for its memory.
- **A short outage can undo `--avoid`.** With slow listed first, `--crash fast@10+150` ends at tick
  1,199, and `--crash fast@10+250` at 100,201. slow keeps all the rows, though fast is back at tick
  260. The verdict blames outages, which have 201 of the ticks.
- **A small joint stays with an avoided owner.** With slow listed first, a deck of 100 rows takes
  100,000 ticks, and one of 101 takes 1,010. The ticket asks for this, but it may surprise.
- **A run can stall while a survivor has the summary that it needs.** In one run, a stand-in for the
  root's owner had every input, and was computing the root. It dropped the root when the owner came
  back, and the owner couldn't get one input, which no longer fitted. The report doesn't say that a
  copy exists.
- **Heavy loss can stall a solvable job.** 150 of the drawn runs did, all with 40% loss or more and
  `--missed-reports 5`.
- **A long run gives no sign of how long it will take.** A chain of 100,000 shared pieces on 64
  workstations takes 98 s, as README.md's formula says, though its example of that size takes one.
  Two workstations take 7 s for 10^8 ticks, so a piece with the largest allowed work would take
  hours at the default `--report-every`.

## 2027-01-08, a second review, of 71c9541

The code is the same as in the review above, whose bugs are still open. Three more were found. None
loses work or breaks the spec's rules on inputs, rows or reservations.

Tried, with nothing else found:
- 220,000 drawn runs of 2 to 4 workstations, with long pieces, crashes, up to 30% loss and slow
  networks. A separate checker compared Own, Helping and Down with the trace, and each stall's
  reasons with what the root still lacked. It also looked for outages in a run with no faults, and
  for long waits on messages in one with no loss.
- 10,000 of those runs with the pieces shuffled, with each crash given twice, and with and without
  `--usage`. Those without `--avoid` print just what the build before that option (ac65d18) does.
- Teams of 8 to 128 at up to 70% loss. Trees, chains, combs and stars of 100,000 pieces, at up to
  100% loss, or with the longest timeouts.
- Everyone down from tick 0, a folder or a pipe as the job, the program piped into itself, and
  output to a full disk.

### Bugs

**1. A stall is blamed on a piece that was solved and delivered, and the piece that really holds up
the root isn't named.** With this as stall.json:

```json
{"workstations": [{"name": "ash", "memory": 400}, {"name": "birch", "memory": 100},
                  {"name": "cedar", "memory": 100}, {"name": "elm", "memory": 100}],
 "pieces": [
  {"name": "top", "rows": 10, "row_memory": 1, "work": 10, "summary": 1,
   "inputs": ["left", "right", "tie"]},
  {"name": "left", "rows": 99, "row_memory": 4, "work": 1000, "summary": 1},
  {"name": "right", "rows": 80, "row_memory": 4, "work": 100, "summary": 1, "inputs": ["pin"]},
  {"name": "pin", "rows": 10, "row_memory": 1, "work": 2500, "summary": 1},
  {"name": "tie", "rows": 10, "row_memory": 1, "work": 3000, "summary": 1}]}
```

    tmp/main stall.json --crash ash@1200 --crash cedar@1500+300 --trace

- Right: "birch can't finish right: the workstations that are left can hold 75 of its 80 rows",
  which is what's printed without cedar's crash. cedar owns the root, and has had `left` on its disk
  since tick 1004, so `right` is the only input that it lacks at the end. Rule 7 asks for true
  reasons, and NOTES.md puts a stall down to the pieces that don't fit.
- Seen: under "What held up the root", "birch can't finish left: the workstations that are left can
  hold 75 of its 99 rows", and no word of `right`. It's the same for seeds 1 to 50.
- A designer who acts on that, and cuts `left` to 70 rows, gets a stall again. Cutting only `right`
  to 70 rows solves the root at tick 4,851.

**2. A piece of ten ticks is given up on, with every workstation up, if its team is large.** This
Python prints wide.json:

```python
import json
print(json.dumps(dict(
    workstations=[dict(name=f"w{i}", memory=1000, speed=10) for i in range(64)],
    pieces=[dict(name="deck", rows=6400, row_memory=1, work=6400, summary=1)])))
```

    tmp/main wide.json --loss 35 --missed-reports 5 --seed 7

- Right: deck is solved. Rule 5 has the root solved despite lost messages, and here two in three
  arrive, and seven workstations have the memory. NOTES.md excepts only "a long shared piece", and
  README.md says that the root gets solved "at up to 40% loss if its pieces are short". Each share
  takes 10 ticks, and with no loss the whole run takes 30.
- Seen: "Gave up on deck at tick 10084", and exit code 1, after 36 attempts of which 4 started.
- Of seeds 1 to 40, 4 stall at 35% loss, and 35 at 40%. With 128 workstations and twice the rows and
  work, 2 stall at 30%. With the default timeouts it takes about 70%. The review above lists stalls
  from 40% up as a known gap, but NOTES.md doesn't allow for this one.

**3. A long chain takes a minute and a half, where its messages call for a second, if the
workstations keep presuming each other down.** This Python prints chain.json:

```python
import json
print(json.dumps(dict(
    workstations=[dict(name=name, memory=1000, speed=10) for name in ["ash", "birch"]],
    pieces=[dict(name=f"p{i}", rows=50, row_memory=1, work=250, summary=1,
                 inputs=[f"p{i - 1}"] if i else []) for i in range(100000)])))
```

    tmp/main chain.json --loss 60 --missed-reports 5

- Right: about a second. README.md puts a run's cost at its messages, and this one sends 500,000.
  Without `--missed-reports 5` it has the same ticks and messages, and takes 0.8 s.
- Seen: the right report, after 95 s. Twice the pieces take over four times as long. A like chain
  takes 29 s on four workstations at 40% loss, and 31 s with the default timeouts at 80%. No piece
  here has many inputs or waits for room, unlike in bug 3 above.

### For the owner to decide

README.md or NOTES.md allows each of these, so they aren't counted as bugs.

- **A one-tick crash can take the blame for a bad network.** Take 10,000 one-tick leaves under one
  root, on ash and birch with memory to spare, and `--loss 30 --report-every 100 --crash birch@0+1`.
  birch is back before any message can reach it. Yet 40 of seeds 1 to 100 blame "workstations that
  were down or silent", and seed 6 has Outages 16101. This is NOTES.md's rule on the wait for the
  path's leaf.
- **A crash that costs 10,000 ticks can show as one.** One workstation has leaves of 10,000 and
  10,001 work under a root. `--crash ash@9990+1` takes the run from 20,002 ticks to 29,993, but the
  report has Outages 1, and the rest as Queued. README.md warns of this only for No room.
- **Nobody calls off a piece that a stand-in asked for.** In bug 1's run with `left` and `right`
  both cut to 70 rows, birch solves `left` again, for elm, which dropped the root at tick 1810.
  `right` is ready at tick 2502, and waits behind it until 5116.
