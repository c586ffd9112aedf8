#!/bin/sh
# Checks when the built program gives up, on runs that are too large for the other tests.
set -eu
. "$(dirname "$0")/jobs.sh"

# Each workstation has the memory for one row, and each piece takes a tick.
tiny='memory=1 work=1'

# Usage: expect_ending EXIT_CODE WORDS OPTION...
expect_ending() {
  expected_code=$1 words=$2 code=0
  shift 2
  "$PROGRAM" job.json "$@" > out || code=$?
  if [ "$code" != "$expected_code" ] || ! grep -qF -- "$words" out; then
    echo "$*: expected '$words', but got exit code $code: $(head -1 out)"
    exit 1
  fi
}

# Every owner needs everyone's memory at once, so they refuse each other for a long time.
write_job star $tiny stations=64 speed=1000 pieces=65 rows=64 root_rows=1 summary=2
expect_ending 0 'Solved p1' --max-delay 50 --missed-reports 5

# The same, though half of that memory is in workstations that are avoided.
expect_ending 0 'Solved p1' $(seq -f '--avoid w%g' 1 2 64)

# Two short crashes lose 20,000 summaries and the requests for them, which are asked for again.
write_job star $tiny speed=1000 pieces=40001 rows=1 summary=2
expect_ending 0 'Solved p1' --report-every 10000 --missed-reports 5 \
  --crash w1@6+30000 --crash w2@30000+20

# With the longest delays and heavy loss, a long chain takes more ticks than can be counted.
write_job chain $tiny speed=1 pieces=20000 rows=2 summary=1
expect_ending 1 'The clock stops' --loss 97 --missed-reports 1000 \
  --report-every 1000000000000 --max-delay 1000000000000
expect_ending 1 'Spread evenly, the work would end at tick 10000.' --loss 97 --missed-reports 1000 \
  --report-every 1000000000000 --max-delay 1000000000000 --usage
