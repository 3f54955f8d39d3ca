#!/bin/sh
# Runs lots through which many cars pass. Those that have left mustn't slow the rest of the run.
. "$(dirname "$0")/common.sh"

# Prints moves that replace that many cars of a layout, one bay after another, that many slots apart.
replacements() {
  awk -v count="$2" -v gap="$3" '
    { for (bay = 1; bay <= length($0); bay++) if (substr($0, bay, 1) == "#") bays[cars++] = NR " " bay }
    END {
      for (done = 0; done < count; done++) {
        print gap * (done + 1), "leave", bays[done % cars]
        print gap * (done + 1), "arrive", bays[done % cars]
      }
    }' "$1"
}

run_timed lot large

replacements "$port" 20000 1000 > moves
run_within $((8 * seconds + 15)) "$port" large --moves moves
expect_output <<'END'
Decoding times, in slots from each release or arrival
  version 1: 19920 of 20664 cars; first 68, median 157, 90% 178, last 543

Transmissions
  transmitter: 314487 mixtures, 85773 useless (85773 redundant, 0 unheard)
  cars: 2947644 mixtures, 985443 useless (985434 redundant, 9 unheard)
  mixtures sent before decoding: 12875
  reports with no mixture: 192628
  most from one car: 279
  cars at their battery limit: 0

Stranded cars: 744
  out of reach: 24 (row 13, bay 62; row 13, bay 63; row 13, bay 64; row 13, bay 65; row 13, bay 66; ...)
  left early: 720 (row 13, bay 62; row 13, bay 63; row 13, bay 64; row 13, bay 65; row 13, bay 66; ...)
END

# With a small lot and a one-byte update there's little else to do, so any work for each car that
# has left, in each slot or each move, would take minutes. The cars pass through slowly, too fast to
# be served, or all in one slot, and either hear the transmitter, depend on others, or stall.
printf '####\n####\n####\n' > small
printf a > byte
for gap in 1000 1 0; do
  replacements small 200000 $gap > moves
  for options in '--front-rows 3' '--front-rows 1' '--front-rows 1 --mixture-cost 99 --budget 20'; do
    run_within $((seconds + 5)) small byte --moves moves $options
    expect_text ' of 200012 cars'
  done
done
