#!/bin/sh
# Runs the built program on long flights whose recovery is stuck, while its peers' checkpoints pile
# up. Each takes seconds. It would take minutes if each answer looked through them all.
set -eu
. "$(dirname "$0")/helpers.sh"

"$PROGRAM" --ticks 100000 --pages 16384 --flip-chance 0.1 --restart-every 40000 \
  --checkpoint-every 1 --runs 1 > out
expect_line '^1,0,2720,0,99997,1,0,40000,11130,55479,0$'

timeout 90 "$PROGRAM" --ticks 1000000 --pages 16384 --flip-chance 0.01 --restart-every 250000 \
  --checkpoint-every 1 > out
expect_line '^  A is still looking for a good copy of pages 6105, 12008, and'
expect_line '^  messages sent +5628163$'

timeout 120 "$PROGRAM" --ticks 1000000 --pages 16384 --flip-chance 0.05 --restart-every 250000 > out
expect_line '^  pages repaired +2683$'
expect_line '^  messages sent +46262097$'
