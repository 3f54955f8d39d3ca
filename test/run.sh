#!/bin/sh
# Runs the built program on a lot of 5,000 cars.
. "$(dirname "$0")/common.sh"

seq 1 1000 > first
seq 2 1001 > second

run_timed lot large
expect_text 'version 1: 5000 of 5000 cars'
expect_text 'Stranded cars: 0'

# The one car in front runs flat, and 70 cars that hold the same mixtures go on asking each other.
# That's a fifth as many packets as above, so it's stopped if it takes much longer.
{ echo '#'; for _ in $(seq 7); do echo '##########'; done; } > stalled
run_within $((seconds + 3)) stalled first --block-size 1 --front-rows 1 --range 99 --car-loss 0
expect_text 'incomplete: 70 '

# Every car moves into the bay that the one before it has left, with a long wait between moves.
awk 'BEGIN {
  to = "76 1"
  for (row = 1; row <= 75; row++) for (bay = 1; row % 3 && bay <= 100; bay++) {
    print 1000 * moved++, "move", row, bay, to
    to = row " " bay
  }
}' > moves
{ cat lot; echo '.'; } > roomy
run_within $((2 * seconds + 10)) roomy large --moves moves
expect_text 'version 1: 5000 of 5000 cars'

# The second version sets out while the first is still on its way.
"$PROGRAM" lot first second --release-gap 100 > out
expect_text 'version 2: 5000 of 5000 cars'

"$PROGRAM" lot first --budget 3 > out
expect_text 'most from one car: 3'
expect_text 'incomplete: '

# The dearest mixtures and the largest budget. Every car's spending has to add up.
"$PROGRAM" lot large --mixture-cost 1000000 --budget 72057594037927936 --format csv > out
awk -F, 'NR > 1 && $3 == "decoded" && $9 == 1000000 * ($5 + $6 + $7) + $8 { right++ }
  END { exit right != 5000 }' out || { echo "a car was stranded, or spent the wrong amount"; exit 1; }

# This is the example in README.md, which runs on the defaults.
"$PROGRAM" "$port" large > out
expect_text 'version 1: 640 of 664 cars; first 135, median 424, 90% 477, last 543'
expect_text 'cars: 16536 mixtures, 4394 useless (4394 redundant, 0 unheard)'
expect_text 'out of reach: 24 '

if [ -w /dev/full ]; then
  status=0
  "$PROGRAM" lot first --budget 0 > /dev/full 2> out || status=$?
  [ "$status" = 3 ] || { echo "lost output gave exit code $status"; exit 1; }
  expect_text 'the output is incomplete'
fi
