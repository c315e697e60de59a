#!/bin/sh
# Runs the built program with 20,000 extra restarts, given last first.
set -eu

extras=$(awk 'BEGIN {
  for (n = 19999; n >= 0; n--) print "--restart " n * 50 ":" substr("ABCD", n % 7 % 4 + 1, 1)
}')

# This takes seconds. It would take minutes if each tick looked through them all.
timeout 120 "$PROGRAM" --ticks 1000000 --drop-chance 0 --flip-chance 0 $extras > out

# Each restart begins after the one before has ended, and not before its own tick.
awk '
  $1 !~ /^[A-D][+]?$/ || $2 !~ /^[0-9]+$/ { next }
  $1 ~ /[+]/ { name = substr("ABCD", extras % 7 % 4 + 1, 1) "+"; due = 50 * extras++ }
  $1 !~ /[+]/ { name = substr("ABCD", turns % 4 + 1, 1); due = 250 * ++turns }
  $1 != name || $2 < due || (extras + turns > 1 && $2 <= rejoined) {
    print "unexpected row: " $0; failed = 1
  }
  { rejoined = $3 }
  END {
    if (extras != 20000 || turns != 3999) { print extras " extra, and " turns " turns"; failed = 1 }
    exit failed
  }
' out
