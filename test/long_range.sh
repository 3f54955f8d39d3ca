#!/bin/sh
# Runs lots where few cars hear the transmitter, so that thousands ask at once and all hear it.
. "$(dirname "$0")/common.sh"

run_timed lot large

# Each of 80,000 packets is heard by 4,000 cars.
{ echo '##########'; cat lot; } > narrow
run_within $((15 * seconds + 30)) narrow large --range 200 --front-rows 1
expect_output <<'END'
Decoding times, in slots from each release
  version 1: 5010 of 5010 cars; first 139, median 43183, 90% 43194, last 43201

Transmissions
  transmitter: 163 mixtures, 23 useless (23 redundant, 0 unheard)
  cars: 8719 mixtures, 8032 useless (8032 redundant, 0 unheard)
  mixtures sent before decoding: 7952
  reports with no mixture: 74470
  most from one car: 28
  cars at their battery limit: 0

Stranded cars: 0
END

# Whatever the front, a request mustn't cost its listeners much more than any other packet. These
# lots have 2,000 cars, and the counts of reports show that each does the work that it always did.
seq 1 1000 > small
while read -r front range reports; do
  { printf "%${front}s\n" '' | tr ' ' '#'; head -30 lot; } > narrow
  run_within $((2 * seconds + 4)) narrow small --range "$range" --front-rows 1
  expect_text "reports with no mixture: $reports"
  expect_text 'Stranded cars: 0'
done <<'END'
1 200 46179
2 200 28349
30 200 15858
3 40 14965
1 20 12914
END
