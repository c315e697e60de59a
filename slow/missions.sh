#!/bin/sh
# Flies 40 long missions with rescue. Without it, 17 of them wait for good for a page.
# Run it as `PROGRAM=tmp/main slow/missions.sh`. It's too slow for the gate.
set -eu

# A recovery that's unfinished at the end is one that began lately.
"$PROGRAM" --ticks 100000 --flip-chance 0.01 --rescue-after 100 --runs 40 | awk -F, '
  NR == 1 { next }
  $1 != NR - 1 || ($8 != "" && $8 < 98000) { print "unexpected line: " $0; failed = 1 }
  $4 > 0 { rescued += 1 }
  END {
    if (NR != 41 || rescued != 17) { print NR " lines, and " rescued " missions rescued"; failed = 1 }
    exit failed
  }
'
