#!/bin/sh
# Runs the example in README.md, which uses the defaults.
. "$(dirname "$0")/common.sh"

"$PROGRAM" "$port" large > out
expect_text 'version 1: 640 of 664 cars; first 135, median 424, 90% 477, last 543'
expect_text 'cars: 16536 mixtures, 4394 useless (4394 redundant, 0 unheard)'
expect_text 'out of reach: 24 '
