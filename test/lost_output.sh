#!/bin/sh
# Sends the output to a full disk.
. "$(dirname "$0")/common.sh"

seq 1 1000 > small
if [ -w /dev/full ]; then
  status=0
  "$PROGRAM" lot small --budget 0 > /dev/full 2> out || status=$?
  [ "$status" = 3 ] || { echo "lost output gave exit code $status"; exit 1; }
  expect_text 'the output is incomplete'
fi
