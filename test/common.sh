# What the scripts share. Each runs the built program, $PROGRAM, and starts in an empty folder.
set -eu

port="$(dirname "$0")/../examples/port.txt"

# The big lot has 5,000 cars: 100 in a row, and an aisle after every second row.
row=$(printf '%100s' '' | tr ' ' '#')
for _ in $(seq 25); do printf '%s\n%s\n\n' "$row" "$row"; done > lot
seq 1 6000 > large

expect_text() {
  grep -qF -- "$1" out || { echo "expected '$1', but got: $(cat out)"; exit 1; }
}

# The whole output has to be what's on standard input.
expect_output() {
  diff - out || { echo "the output isn't what was expected"; exit 1; }
}

# Runs the program, and sets `seconds` to how long it took. Limits go by that, so that they suit a
# slower machine.
run_timed() {
  started=$(date +%s)
  "$PROGRAM" "$@" > out
  seconds=$(($(date +%s) - started))
}

# Runs the program, and stops it after that many seconds of work.
run_within() {
  limit=$1
  shift
  (ulimit -t "$limit"; "$PROGRAM" "$@" > out) || { echo "failed, or took over $limit s: $*"; exit 1; }
}
