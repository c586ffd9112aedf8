# Reviews

## 2027-01-08, of f3fe013

Three bugs were found. None loses work or breaks the spec's rules on inputs, rows or reservations.

Tried, with nothing else found:
- 80,000 drawn runs through the built program, with up to 8 workstations, 12 crashes, 60% loss, odd
  timings and any set of workstations avoided. A separate checker read each trace and report for row
  ranges, inputs, reservations before a start, avoided helpers, peaks, sums and stalls. Nothing
  panicked, and no solvable run stalled below 40% loss.
- Jobs that are empty, cut short, doubled, linked or deeply nested, or have a BOM, CRLF, a repeated
  key or odd numbers. Odd names for `--avoid`, and options at their limits.
- Trees, chains and stars of 100,000 pieces, a tree with 500 crashes, and 63 of 64 avoided.

### Bugs

**1. Lost messages are reported as Outages, in a run that had no outage.** With this as deck.json:

```json
{"workstations": [{"name": "ash", "memory": 1000}, {"name": "birch", "memory": 1000}],
 "pieces": [{"name": "deck", "rows": 200, "row_memory": 4, "work": 20000, "summary": 10}]}
```

    tmp/main deck.json --loss 20 --missed-reports 5 --seed 14 --trace

- Right: the 2,722 ticks of the failed attempt and its pause go to Messages, and the verdict is
  "slow or lost messages". Nobody crashes or is presumed down, and every other message between the
  two arrives from tick 2630 to 2690. The trace shows six lost `start` messages, and then birch's
  reservation lapsing. NOTES.md puts a failed attempt down to what made it fail, and rule 6 asks
  for each tick's real cause.
- Seen: Messages 12, Outages 2722, and "The root was held up most by workstations that were down or
  silent". That sends a designer to the workstations when the network is at fault.
- Of seeds 1 to 300, 17 show Outages with nobody down or presumed down. It happens with the default
  timeouts too: `--loss 60 --seed 8` gives Messages 96 and Outages 9131.

**2. With `--avoid`, the avoided workstation gets every row because the other is busy for now.**

```json
{"workstations": [{"name": "fast", "memory": 1000, "speed": 100},
                  {"name": "slow", "memory": 4000, "speed": 1}],
 "pieces": [
  {"name": "top", "rows": 1, "row_memory": 1, "work": 1, "summary": 1, "inputs": ["deck", "tie"]},
  {"name": "deck", "rows": 101, "row_memory": 10, "work": 100000, "summary": 1, "inputs": ["pin"]},
  {"name": "pin", "rows": 1, "row_memory": 1, "work": 20, "summary": 1},
  {"name": "tie", "rows": 100, "row_memory": 10, "work": 3000, "summary": 1}]}
```

    tmp/main busy.json --avoid slow --max-delay 1 --trace

- Right: fast holds only 100 of deck's 101 rows, so slow has to join, but fast helps too. NOTES.md
  says of this case that "All the others then help too", and the ticket that "If the others are busy
  for now, the owner waits for their room". fast is free at tick 31. With shares by room, deck would
  be solved at about tick 79,000.
- Seen: `20  slow recruits for deck@20: slow 1-101`. fast gets no rows, and the root is solved at
  tick 100,021, just as it is without `--avoid`.

**3. A run on two workstations takes four minutes, where its messages call for under a second.** A
piece with many inputs is being computed, while another waits for nearly all the memory. This
Python prints the job, which is run with no options:

```python
import json
def piece(name, rows, work, inputs=[]):
    return dict(name=name, rows=rows, row_memory=1, work=work, summary=1, inputs=inputs)
leaves = [f"l{i}" for i in range(100000)]
print(json.dumps(dict(
    workstations=[dict(name=name, memory=200000, speed=10) for name in ["ash", "birch"]],
    pieces=[piece("top", 1, 1, ["deck", "big"]), piece("deck", 100, 50000000, leaves),
            piece("big", 399000, 1000, ["pin"]), piece("pin", 1, 2000000)]
        + [piece(name, 1, 1) for name in leaves])))
```

- Right: about a second. README.md puts a run's cost at its messages, several million a second, and
  this run sends 1.5 million. With 1,000 rows in `big` it lasts as many ticks, and takes 0.8 s.
- Seen: the right report, after 249 s. With 50,000 leaves and 9,000,000 work in `deck`, which is
  under a million ticks, it takes about 20 s against 0.2 s.

### For the owner to decide

README.md or NOTES.md names each of these gaps, so they aren't counted as bugs. In the first four,
fast, slow and deck are as in the ticket's case 1, and slow is avoided.

- **One row too many undoes `--avoid`.** A deck of 250 rows takes 1,000 ticks. One of 251 takes
  79,691, since slow gets 200 rows where one would do. This is NOTES.md's open question.
- **The roomiest avoided workstation is the one that's called on.** Add a third with memory 500 and
  speed 50, and avoid it too. It would be enough for that row, but slow is chosen for its memory.
- **A short outage can undo `--avoid`.** With slow listed first, `--crash fast@10+150` ends at tick
  1,199, and `--crash fast@10+250` at 100,201. slow keeps all the rows, though fast is back at tick
  260. The verdict blames outages, which have 201 of the ticks.
- **A small joint stays with an avoided owner.** With slow listed first, a deck of 100 rows takes
  100,000 ticks, and one of 101 takes 1,010. The ticket asks for this, but it may surprise.
- **A run can stall while a survivor has the summary that it needs.** In one run, a stand-in for the
  root's owner had every input, and was computing the root. It dropped the root when the owner came
  back, and the owner couldn't get one input, which no longer fitted. The report doesn't say that a
  copy exists.
- **Heavy loss can stall a solvable job.** 150 of the drawn runs did, all with 40% loss or more and
  `--missed-reports 5`.
- **A long run gives no sign of how long it will take.** A chain of 100,000 shared pieces on 64
  workstations takes 98 s, as README.md's formula says, though its example of that size takes one.
  Two workstations take 7 s for 10^8 ticks, so a piece with the largest allowed work would take
  hours at the default `--report-every`.
