# Writes the large jobs for the scripts in this folder, which read this file with `.`.

# Usage: write_job SHAPE SETTING=VALUE... It writes job.json, whose root is p1 and whose
# workstations are named from w1 up, and describes it in $job. The settings and their defaults are
# at the top of the awk program.
write_job() {
  job="$*"
  shape=$1
  shift
  awk -v shape="$shape" '
  BEGIN {
    stations = 2; memory = 1000; speed = 10
    first_memory = 0  # The memory of w1, if it differs.
    pieces = 100000
    rows = 50         # "tapering" gives the root 90% of all memory, and later pieces ever less.
    root_rows = 0     # The rows of p1, if they differ.
    work = 0          # If 0, it is 5 for each row.
    summary = 0       # If 0, it is 1, and 1 more for each 20 rows.
    sides = 0         # See crowd().
  }

  function parent_of(i) {
    if (shape == "chain") return i - 1
    if (shape == "star") return 1
    if (shape == "tree") return int(i / 2)
    if (shape == "comb") return i - 1 - i % 2
    if (shape == "strands") return (i <= 9 ? 1 : i - 8)
    if (shape == "bushes") return (i <= 1000 ? int((i + 98) / 100) : 1 + i % 1000)
    if (shape == "drawn") return 1 + int(rand() * (i - 1))
    print "there is no shape called " shape > "/dev/stderr"
    exit 1
  }

  # Returns the number of the new piece.
  function add(parent, its_rows, its_work) {
    count++
    inputs[parent, ++input_count[parent]] = count
    sizes[count] = sprintf("\"rows\": %d, \"row_memory\": 1, \"work\": %d, \"summary\": %d",
      its_rows, (its_work ? its_work : 5 * its_rows), (summary ? summary : 1 + its_rows / 20))
    return count
  }

  function grow(i) {
    srand(1)
    add(0, (root_rows ? root_rows : rows_of(1)), work)
    for (i = 2; i <= pieces; i++) add(parent_of(i), rows_of(i), work)
  }

  function rows_of(i) { return (rows == "tapering" ? 10 + int(0.9 * memory * stations / i) : rows) }

  # The deck has `pieces` inputs, and is being computed while a big piece waits for nearly all the
  # memory. The `sides` leaves are solved meanwhile.
  function crowd(root, deck, big, i) {
    root = add(0, 1, 1)
    deck = add(root, rows, 50000000)
    big = add(root, memory * stations - 1000, 1000)
    add(big, 1, 2000000)
    for (i = 1; i <= pieces; i++) add(deck, 1, 1)
    for (i = 1; i <= sides; i++) add(root, 1, 600)
  }

  END {
    if (shape == "crowd") crowd(); else grow()
    printf "{\"workstations\": ["
    for (i = 1; i <= stations; i++) {
      printf "%s{\"name\": \"w%d\", \"speed\": %d, ", (i > 1 ? "," : ""), i, speed
      printf "\"memory\": %d}", (i == 1 && first_memory ? first_memory : memory)
    }
    printf "], \"pieces\": ["
    for (i = 1; i <= count; i++) {
      printf "%s{\"name\": \"p%d\", %s, \"inputs\": [", (i > 1 ? "," : ""), i, sizes[i]
      for (j = 1; j <= input_count[i]; j++) printf "%s\"p%d\"", (j > 1 ? "," : ""), inputs[i, j]
      print "]}"
    }
    print "]}"
  }' "$@" /dev/null > job.json
}
