#!/bin/sh
# Runs examples from README.md, whose update is the one that's called `large` here.
. "$(dirname "$0")/common.sh"

"$PROGRAM" "$port" large > out
expect_output <<'END'
Decoding times, in slots from each release
  version 1: 640 of 664 cars; first 135, median 424, 90% 477, last 543

Transmissions
  transmitter: 145 mixtures, 12 useless (12 redundant, 0 unheard)
  cars: 16536 mixtures, 4394 useless (4394 redundant, 0 unheard)
  mixtures sent before decoding: 12875
  reports with no mixture: 2747
  most from one car: 85
  cars at their battery limit: 0

Stranded cars: 24
  out of reach: 24 (row 13, bay 62; row 13, bay 63; row 13, bay 64; row 13, bay 65; row 13, bay 66; ...)
END

# A longer range can make the update far slower.
{ echo '#'; cat "$port"; } > narrow
"$PROGRAM" narrow large --front-rows 1 > out
expect_text 'median 799,'
"$PROGRAM" narrow large --front-rows 1 --range 100 > out
expect_text 'median 74695,'

echo '2000 move 1 1 13 60' > moves
"$PROGRAM" "$port" large --moves moves > out
expect_text 'version 1: 664 of 664 cars'
