#!/bin/sh
# Runs large jobs of awkward shapes through the built program, with lost messages and a crash.
set -eu
. "$(dirname "$0")/jobs.sh"

# Usage: solve SHAPE WORKSTATIONS SETTING=VALUE...
solve() {
  shape=$1 stations=$2
  shift 2
  write_job "$shape" stations="$stations" "$@"

  "$PROGRAM" job.json --loss 20 --crash w1@300+500 > out
  tick=$(sed -n 's/^Solved p1 at tick \([0-9]*\),.*/\1/p' out)
  total=$(awk '$1 == "Total" { for (i = 2; i <= NF; i++) sum += $i } END { print sum + 0 }' out)
  if [ "$tick" != "$total" ]; then
    echo "$job: solved at tick '$tick', but the critical path adds up to $total"
    exit 1
  fi

  "$PROGRAM" job.json --loss 20 --crash w1@300+500 --usage > usage
  head -n "$(wc -l < out)" usage | cmp - out
  awk -v run="$job" -v tick="$tick" -v stations="$stations" '
    !/^w[0-9]/ { table = $1 }
    /^w[0-9]/ && table == "Workstation" { peak[$1] = $2 }
    /^w[0-9]/ && table == "Time" && $2 + $3 + $4 + $5 + $6 + $7 == tick { right++ }
    /^w[0-9]/ && table == "Peak" && $(NF - 2) + $(NF - 1) == peak[$1] { right++ }
    END { if (right != 2 * stations) { print run ": the usage does not add up"; exit 1 } }
  ' usage
}

solve tree 64 rows=tapering
solve chain 4 rows=200
grep -qF '(99980 more)' out
solve star 8 rows=200
# With room for every summary, each leaf brings a new peak.
solve star 2 rows=200 memory=10000000
# Every piece needs 90% of all memory.
solve tree 32 pieces=255 rows=28800
