#!/bin/sh
# Checks that a run costs what its pieces and messages call for. Each of these takes a few
# seconds at most, and would take minutes if any round looked at every piece or every summary.
set -eu
. "$(dirname "$0")/jobs.sh"

# Usage: expect_quick WORDS OPTION... It limits processor time, so a busy machine doesn't matter.
expect_quick() {
  words=$1
  shift
  if ! (ulimit -t 15 && exec "$PROGRAM" job.json "$@" > out); then
    echo "$job ($*): the run failed, or took over 15 s"
    exit 1
  fi

  if ! grep -qF -- "$words" out; then
    echo "$job ($*): expected '$words', but got: $(head -1 out)"
    exit 1
  fi
}

# On these networks the workstations keep presuming each other down, and taking pieces over.
write_job chain summary=1
expect_quick 'Solved p1 at tick 2500000, on w1.' --loss 60 --missed-reports 5
grep -qF 'Messages: 500000 sent, 300431 lost.' out
expect_quick 'Solved p1' --loss 80 --usage
write_job chain summary=1 stations=4
expect_quick 'Solved p1' --loss 40 --missed-reports 5 --crash w1@500000+3000
for shape in tree strands bushes drawn; do
  write_job "$shape" summary=1
  expect_quick 'Solved p1' --loss 60 --missed-reports 5
done

# Nothing fits on w2, whenever it takes over.
write_job bushes summary=1 first_memory=1000 memory=10
expect_quick 'Solved p1' --loss 60 --missed-reports 5

write_job crowd summary=1 memory=200000 rows=100
expect_quick 'Solved p1 at tick 5100071, on w2.'
grep -qF 'Messages: 1530041 sent, 0 lost.' out
expect_quick 'Solved p1' --loss 45 --missed-reports 5 --usage
write_job crowd summary=1 memory=200000 rows=200 stations=3 sides=20000
expect_quick 'Solved p1'

# The summaries of the comb's teeth are each kept for a different piece.
write_job comb summary=1 memory=1000000
expect_quick 'Solved p1' --loss 75 --missed-reports 5
