#!/bin/sh
# Runs the built program with a large memory.
set -eu
. "$(dirname "$0")/helpers.sh"

# 16 MB for each computer, of which one page is fetched.
"$PROGRAM" --ticks 490 --pages 262144 --flip-chance 0 --flip 10:A:123456:7 > out
expect_line '^  A +250 .* 123456$'
expect_line '^  pages repaired +1$'

# A recovery that has some 55,000 pages to fetch. This takes a few seconds.
timeout 60 "$PROGRAM" --ticks 64500 --restart-every 64000 --pages 262144 --flip-chance 1 \
  --command-every 64 > out
expect_line '^  pages repaired +5[0-9]{4}$'
