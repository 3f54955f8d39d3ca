#!/bin/sh
# Runs lots that stall. None may take much longer than the big lot does when every car decodes.
. "$(dirname "$0")/common.sh"

run_timed lot large
limit=$((2 * seconds + 5))

# A car is moved before it has decoded, and 25 cars then ask each other in vain.
echo '100 move 1 1 13 60' > moves
run_within $limit "$port" large --moves moves --mixture-cost 2000 --budget 1000000
expect_output <<'END'
Decoding times, in slots from each release or arrival
  version 1: 639 of 664 cars; first 131, median 421, 90% 474, last 547

Transmissions
  transmitter: 142 mixtures, 11 useless (11 redundant, 0 unheard)
  cars: 17031 mixtures, 4536 useless (4533 redundant, 3 unheard)
  mixtures sent before decoding: 13444
  reports with no mixture: 23780689
  most from one car: 986007
  most spent by one car: 1000000
  cars at their battery limit: 25

Stranded cars: 25
  incomplete: 25 (row 13, bay 60; row 13, bay 62; row 13, bay 63; row 13, bay 64; row 13, bay 65; ...)
END

# No car can pay for a mixture, and they all hear each other.
run_within $limit "$port" large --range 100 --mixture-cost 1000
expect_output <<'END'
Decoding times, in slots from each release
  version 1: 124 of 664 cars; first 135, median 145, 90% 155, last 163

Transmissions
  transmitter: 163 mixtures, 15 useless (15 redundant, 0 unheard)
  cars: 0 mixtures, 0 useless (0 redundant, 0 unheard)
  mixtures sent before decoding: 0
  reports with no mixture: 271018
  most from one car: 500
  most spent by one car: 500
  cars at their battery limit: 540

Stranded cars: 540
  incomplete: 540 (row 4, bay 1; row 4, bay 2; row 4, bay 3; row 4, bay 4; row 4, bay 5; ...)
END

# The front rows leave before they have decoded.
for bay in $(seq 100); do printf '100 leave 1 %s\n100 leave 2 %s\n' "$bay" "$bay"; done > moves
run_within $limit lot large --moves moves
expect_text 'cars: 84741 mixtures, '
expect_text 'reports with no mixture: 2316584'
expect_text 'incomplete: 4800 '

run_within $limit lot large --moves moves --mixture-cost 10 --budget 5000
expect_text 'reports with no mixture: 23165516'
expect_text 'cars at their battery limit: 4800'

# The one car in front runs flat, and 70 cars that hold the same mixtures go on asking each other.
# That's a fifth as many packets as in the big lot, so it has a tighter limit.
seq 1 1000 > small
{ echo '#'; for _ in $(seq 7); do echo '##########'; done; } > stalled
run_within $((seconds + 3)) stalled small --block-size 1 --front-rows 1 --range 99 --car-loss 0
expect_text 'incomplete: 70 '
