#!/bin/sh
# Checks that a run costs what its pieces and messages call for. Each of these takes a few
# seconds at most, and would take minutes if any round looked at every piece or every summary.
set -eu

# Usage: expect_quick WORDS OPTION... It limits processor time, so a busy machine doesn't matter.
expect_quick() {
  words=$1
  shift
  if ! (ulimit -t 15 && exec "$PROGRAM" job.json "$@" > out); then
    echo "$job ($*): the run failed, or took over 15 s"
    exit 1
  fi

  if ! grep -qF -- "$words" out; then
    echo "$job ($*): expected '$words', but got: $(head -1 out)"
    exit 1
  fi
}

# Usage: grow SHAPE WORKSTATIONS [MEMORY OTHERS_MEMORY]. There are 100,000 pieces of 50 rows, and p1
# is the root.
grow() {
  job="$1 on $2"
  awk -v shape="$1" -v stations="$2" -v first="${3:-1000}" -v others="${4:-1000}" 'BEGIN {
    printf "{\"workstations\": ["
    for (i = 1; i <= stations; i++) {
      printf "%s{\"name\": \"w%d\", \"speed\": 10,", (i > 1 ? "," : ""), i
      printf "\"memory\": %d}", (i > 1 ? others : first)
    }
    srand(1)
    for (i = 2; i <= 100000; i++) {
      if (shape == "chain") parent = i - 1
      if (shape == "comb") parent = i - 1 - i % 2
      if (shape == "tree") parent = int(i / 2)
      if (shape == "strands") parent = (i <= 9 ? 1 : i - 8)
      if (shape == "bushes") parent = (i <= 1000 ? int((i + 98) / 100) : 1 + i % 1000)
      if (shape == "drawn") parent = 1 + int(rand() * (i - 1))
      inputs[parent] = inputs[parent] (inputs[parent] == "" ? "" : ",") "\"p" i "\""
    }
    printf "], \"pieces\": ["
    for (i = 1; i <= 100000; i++) {
      printf "%s{\"name\": \"p%d\", \"rows\": 50, \"row_memory\": 1,", (i > 1 ? "," : ""), i
      print "\"work\": 250, \"summary\": 1, \"inputs\": [" inputs[i] "]}"
    }
    print "]}"
  }' > job.json
}

# Usage: crowd WORKSTATIONS ROWS SIDE_LEAVES. `deck` has 100,000 inputs and that many rows, and is
# being computed while `big` waits for nearly all the memory. The side leaves are solved meanwhile.
crowd() {
  job="crowd $*"
  awk -v stations="$1" -v rows="$2" -v sides="$3" '
  function piece(name, rows, work, first, prefix, count) {
    printf "%s{\"name\": \"%s\", \"rows\": %d,", (name == "top" ? "" : ","), name, rows
    printf "\"row_memory\": 1, \"work\": %d, \"summary\": 1, \"inputs\": [%s", work, first
    for (j = 1; j <= count; j++) printf "%s\"%s%d\"", (first == "" && j == 1 ? "" : ","), prefix, j
    print "]}"
  }
  BEGIN {
    printf "{\"workstations\": ["
    for (i = 1; i <= stations; i++) {
      printf "%s{\"name\": \"w%d\", \"memory\": 200000, \"speed\": 10}", (i > 1 ? "," : ""), i
    }
    printf "], \"pieces\": ["
    piece("top", 1, 1, "\"deck\", \"big\"", "side", sides)
    piece("deck", rows, 50000000, "", "leaf", 100000)
    piece("big", 200000 * stations - 1000, 1000, "\"pin\"")
    piece("pin", 1, 2000000)
    for (i = 1; i <= 100000; i++) piece("leaf" i, 1, 1)
    for (i = 1; i <= sides; i++) piece("side" i, 1, 600)
    print "]}"
  }' > job.json
}

# On these networks the workstations keep presuming each other down, and taking pieces over.
grow chain 2
expect_quick 'Solved p1 at tick 2500000, on w1.' --loss 60 --missed-reports 5
grep -qF 'Messages: 500000 sent, 300431 lost.' out
expect_quick 'Solved p1' --loss 80 --usage
grow chain 4
expect_quick 'Solved p1' --loss 40 --missed-reports 5 --crash w1@500000+3000
for shape in tree strands bushes drawn; do
  grow "$shape" 2
  expect_quick 'Solved p1' --loss 60 --missed-reports 5
done

# Nothing fits on w2, whenever it takes over.
grow bushes 2 1000 10
expect_quick 'Solved p1' --loss 60 --missed-reports 5

crowd 2 100 0
expect_quick 'Solved top at tick 5100071, on w2.'
grep -qF 'Messages: 1530041 sent, 0 lost.' out
expect_quick 'Solved top' --loss 45 --missed-reports 5 --usage
crowd 3 200 20000
expect_quick 'Solved top'

# The summaries of the comb's teeth are each kept for a different piece.
grow comb 2 1000000 1000000
expect_quick 'Solved p1' --loss 75 --missed-reports 5
