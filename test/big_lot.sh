#!/bin/sh
# Runs a lot of 5,000 cars: on the defaults, with moves, with two versions, and at extreme budgets.
. "$(dirname "$0")/common.sh"

seq 1 1000 > first
seq 2 1001 > second

run_timed lot large
expect_text 'version 1: 5000 of 5000 cars'
expect_text 'Stranded cars: 0'

# Every car moves into the bay that the one before it has left, with a long wait between moves.
awk 'BEGIN {
  to = "76 1"
  for (row = 1; row <= 75; row++) for (bay = 1; row % 3 && bay <= 100; bay++) {
    print 1000 * moved++, "move", row, bay, to
    to = row " " bay
  }
}' > moves
{ cat lot; echo '.'; } > roomy
run_within $((2 * seconds + 10)) roomy large --moves moves
expect_text 'version 1: 5000 of 5000 cars'

# The second version sets out while the first is still on its way.
"$PROGRAM" lot first second --release-gap 100 > out
expect_text 'version 2: 5000 of 5000 cars'

"$PROGRAM" lot first --budget 3 > out
expect_text 'most from one car: 3'
expect_text 'incomplete: '

# The dearest mixtures and the largest budget. Every car's spending has to add up.
"$PROGRAM" lot large --mixture-cost 1000000 --budget 72057594037927936 --format csv > out
awk -F, 'NR > 1 && $3 == "decoded" && $9 == 1000000 * ($5 + $6 + $7) + $8 { right++ }
  END { exit right != 5000 }' out || { echo "a car was stranded, or spent the wrong amount"; exit 1; }
