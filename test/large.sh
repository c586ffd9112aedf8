#!/bin/sh
# Runs large jobs of awkward shapes through the built program, with lost messages and a crash.
set -eu

# Usage: solve SHAPE PIECES WORKSTATIONS [MEMORY]. In a crowded tree, every piece needs 90% of all
# memory.
solve() {
  awk -v shape="$1" -v pieces="$2" -v stations="$3" -v memory="${4:-1000}" 'BEGIN {
    printf "{\"workstations\": ["
    for (i = 1; i <= stations; i++) {
      printf "%s{\"name\": \"w%d\", \"memory\": %d, \"speed\": 10}", (i > 1 ? "," : ""), i, memory
    }
    printf "], \"pieces\": ["
    for (i = 1; i <= pieces; i++) {
      first = 2 * i; last = 2 * i + 1; rows = 200
      if (shape == "tree") rows = 10 + int(900 * stations / i)
      if (shape == "crowded") rows = 900 * stations
      if (shape == "chain") first = last = i + 1
      if (shape == "star") last = (i == 1 ? pieces : 0)
      printf "%s{\"name\": \"p%d\", \"rows\": %d, \"row_memory\": 1,", (i > 1 ? "," : ""), i, rows
      printf "\"work\": %d, \"summary\": %d, \"inputs\": [", 5 * rows, 1 + rows / 20
      for (j = first; j <= last && j <= pieces; j++) printf "%s\"p%d\"", (j > first ? "," : ""), j
      print "]}"
    }
    print "]}"
  }' > job.json

  "$PROGRAM" job.json --loss 20 --crash w1@300+500 > out
  tick=$(sed -n 's/^Solved p1 at tick \([0-9]*\),.*/\1/p' out)
  total=$(awk '$1 == "Total" { for (i = 2; i <= NF; i++) sum += $i } END { print sum + 0 }' out)
  if [ "$tick" != "$total" ]; then
    echo "$*: solved at tick '$tick', but the critical path adds up to $total"
    exit 1
  fi

  "$PROGRAM" job.json --loss 20 --crash w1@300+500 --usage > usage
  head -n "$(wc -l < out)" usage | cmp - out
  awk -v run="$*" -v tick="$tick" -v stations="$3" '
    !/^w[0-9]/ { table = $1 }
    /^w[0-9]/ && table == "Workstation" { peak[$1] = $2 }
    /^w[0-9]/ && table == "Time" && $2 + $3 + $4 + $5 + $6 + $7 == tick { right++ }
    /^w[0-9]/ && table == "Peak" && $(NF - 2) + $(NF - 1) == peak[$1] { right++ }
    END { if (right != 2 * stations) { print run ": the usage does not add up"; exit 1 } }
  ' usage
}

solve tree 100000 64
solve chain 100000 4
grep -qF '(99980 more)' out
solve star 100000 8
# With room for every summary, each leaf brings a new peak.
solve star 100000 2 10000000
solve crowded 255 32
