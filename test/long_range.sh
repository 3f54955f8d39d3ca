#!/bin/sh
# Runs lots where few cars hear the transmitter, so that thousands ask at once and all hear it.
. "$(dirname "$0")/common.sh"

run_timed lot large

# Each of 80,000 packets is heard by 4,000 cars.
{ echo '##########'; cat lot; } > narrow
run_within $((15 * seconds + 15)) narrow large --range 200 --front-rows 1
expect_report <<'END'
Decoding times, in slots from each release
  version 1: 5010 of 5010 cars; first 139, median 43183, 90% 43194, last 43201

Transmissions
  transmitter: 163 mixtures, 23 useless (23 redundant, 0 unheard)
  cars: 8719 mixtures, 8032 useless (8032 redundant, 0 unheard)
  mixtures sent before decoding: 7952
  reports with no mixture: 74470
  most from one car: 28
  cars at their battery limit: 0

Stranded cars: 0
END
