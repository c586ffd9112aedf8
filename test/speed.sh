#!/bin/sh
# Checks that a run costs what its pieces and messages call for. Each of these takes a second or
# two, and would take minutes if any round looked at every piece or every summary.
set -eu

# Usage: expect_quick WORDS OPTION... The limit is on processor time, so a busy machine doesn't matter.
expect_quick() {
  words=$1
  shift
  if ! (ulimit -t 15 && exec "$PROGRAM" job.json "$@" > out); then
    echo "$job, $*: the run failed, or took over 15 s"
    exit 1
  fi

  grep -qF -- "$words" out || { echo "$job, $*: expected '$words', but got: $(head -2 out)"; exit 1; }
}

# Usage: grow SHAPE WORKSTATIONS [MEMORY]. There are 100,000 pieces of 50 rows, and p1 is the root.
# The memory is that of every workstation but the first.
grow() {
  job="$1 on $2"
  awk -v shape="$1" -v stations="$2" -v memory="${3:-1000}" 'BEGIN {
    printf "{\"workstations\": ["
    for (i = 1; i <= stations; i++) {
      printf "%s{\"name\": \"w%d\", \"speed\": 10,", (i > 1 ? "," : ""), i
      printf "\"memory\": %d}", (i > 1 ? memory : 1000)
    }
    srand(1)
    for (i = 2; i <= 100000; i++) {
      if (shape == "chain") parent = i - 1
      if (shape == "tree") parent = int(i / 2)
      if (shape == "strands") parent = (i <= 9 ? 1 : i - 8)
      if (shape == "bushes") parent = (i <= 1000 ? int((i + 98) / 100) : 1 + i % 1000)
      if (shape == "drawn") parent = 1 + int(rand() * (i - 1))
      inputs[parent] = inputs[parent] (inputs[parent] == "" ? "" : ",") "\"p" i "\""
    }
    printf "], \"pieces\": ["
    for (i = 1; i <= 100000; i++) {
      printf "%s{\"name\": \"p%d\", \"rows\": 50, \"row_memory\": 1,", (i > 1 ? "," : ""), i
      print "\"work\": 250, \"summary\": 1, \"inputs\": [" inputs[i] "]}"
    }
    print "]}"
  }' > job.json
}

# On these networks the workstations keep presuming each other down, and taking pieces over.
grow chain 2
expect_quick 'Solved p1 at tick 2500000, on w1.' --loss 60 --missed-reports 5
grep -qF 'Messages: 500000 sent, 300431 lost.' out
expect_quick 'Solved p1' --loss 80 --usage
grow chain 4
expect_quick 'Solved p1' --loss 40 --missed-reports 5 --crash w1@500000+3000
for shape in tree strands bushes drawn; do
  grow "$shape" 2
  expect_quick 'Solved p1' --loss 60 --missed-reports 5
done

# Nothing fits on w2, whenever it takes over.
grow bushes 2 10
expect_quick 'Solved p1' --loss 60 --missed-reports 5
