#!/bin/sh
# Checks when the built program gives up, on runs that are too large for the other tests.
set -eu

# Usage: star WORKSTATIONS LEAVES ROWS. Each workstation has the memory for one row.
star() {
  awk -v stations="$1" -v leaves="$2" -v rows="$3" 'BEGIN {
    printf "{\"workstations\": ["
    for (i = 1; i <= stations; i++) {
      printf "%s{\"name\": \"w%d\", \"memory\": 1, \"speed\": 1000}", (i > 1 ? "," : ""), i
    }
    sizes = "\"row_memory\": 1, \"work\": 1, \"summary\": 2"
    printf "], \"pieces\": [{\"name\": \"top\", \"rows\": 1, %s, \"inputs\": [", sizes
    for (i = 1; i <= leaves; i++) printf "%s\"p%d\"", (i > 1 ? "," : ""), i
    print "]}"
    for (i = 1; i <= leaves; i++) printf ",{\"name\": \"p%d\", \"rows\": %d, %s}\n", i, rows, sizes
    print "]}"
  }' > job.json
}

# Usage: expect_ending EXIT_CODE WORDS OPTION...
expect_ending() {
  expected_code=$1 words=$2 code=0
  shift 2
  "$PROGRAM" job.json "$@" > out || code=$?
  if [ "$code" != "$expected_code" ] || ! grep -qF -- "$words" out; then
    echo "$*: expected '$words', but got exit code $code: $(head -1 out)"
    exit 1
  fi
}

# Every owner needs everyone's memory at once, so they refuse each other for a long time.
star 64 64 64
expect_ending 0 'Solved top' --max-delay 50 --missed-reports 5

# The same, though half of that memory is in workstations that are avoided.
expect_ending 0 'Solved top' $(seq -f '--avoid w%g' 1 2 64)

# Two short crashes lose 20,000 summaries and the requests for them, which are asked for again.
star 2 40000 1
expect_ending 0 'Solved top' --report-every 10000 --missed-reports 5 \
  --crash w1@6+30000 --crash w2@30000+20

# With the longest delays and heavy loss, a long chain takes more ticks than can be counted.
awk 'BEGIN {
  printf "{\"workstations\": [{\"name\": \"a\", \"memory\": 1}, {\"name\": \"b\", \"memory\": 1}],"
  sizes = "\"rows\": 2, \"row_memory\": 1, \"work\": 1, \"summary\": 1"
  printf "\"pieces\": [{\"name\": \"p0\", %s}\n", sizes
  for (i = 1; i < 20000; i++) {
    printf ",{\"name\": \"p%d\", %s, \"inputs\": [\"p%d\"]}\n", i, sizes, i - 1
  }
  print "]}"
}' > job.json
expect_ending 1 'The clock stops' --loss 97 --missed-reports 1000 \
  --report-every 1000000000000 --max-delay 1000000000000
expect_ending 1 'Spread evenly, the work would end at tick 10000.' --loss 97 --missed-reports 1000 \
  --report-every 1000000000000 --max-delay 1000000000000 --usage
