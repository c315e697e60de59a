#!/bin/sh
# Runs the built program with its output on a full disk.
set -eu
. "$(dirname "$0")/helpers.sh"

# A report that can't be written is an error.
if [ -w /dev/full ]; then
  for options in '' '--runs 2'; do
    status=0
    "$PROGRAM" $options > /dev/full 2> out || status=$?
    [ "$status" = 3 ] || { echo "expected exit code 3 on a full disk, but got $status"; exit 1; }
    expect_line '^turns: output was lost: '
  done
fi
