#!/bin/sh
# Runs the built program on a long flight with rescue and very heavy damage. This takes about half a
# minute, which goes on its messages.
set -eu
. "$(dirname "$0")/helpers.sh"

timeout 150 "$PROGRAM" --ticks 1000000 --pages 4096 --flip-chance 0.3 --rescue-after 100 > out
expect_line '^  pages repaired +169726$'
expect_line '^  pages uploaded +48970$'
expect_line '^  messages sent +164824529$'
