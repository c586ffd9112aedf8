#!/bin/sh
# Tests the output and exit codes of the built program, $PROGRAM. It runs in an empty folder.
set -eu

# Runs a command, saves what it prints in the files out and err, and checks its exit code.
expect_exit() {
  expected_code=$1
  shift
  code=0
  "$@" > out 2> err || code=$?
  if [ "$code" != "$expected_code" ]; then
    echo "$*: expected exit code $expected_code, but got $code: $(cat err)"
    exit 1
  fi
}

expect_text() {
  grep -qF -- "$2" "$1" || { echo "expected '$2' in $1, but got: $(cat "$1")"; exit 1; }
}

cat > job.json <<'JOB'
{
  "workstations": [{"name": "ash", "memory": 300}, {"name": "elm", "memory": 100}],
  "pieces": [{"name": "truss", "rows": 360, "row_memory": 1, "work": 400, "summary": 1}]
}
JOB

expect_exit 0 "$PROGRAM" job.json
expect_text out 'Solved truss'
expect_text out '270 of 300'
expect_text out '90 of 100'

expect_exit 1 "$PROGRAM" job.json --crash elm@30
expect_text out 'Gave up on truss'

expect_exit 2 "$PROGRAM" missing
expect_text err 'no such file or folder'

expect_exit 0 "$PROGRAM" --help
expect_text out usage
