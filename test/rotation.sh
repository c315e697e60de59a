#!/bin/sh
# Runs the built program on long flights, whose rotation has to go on to the end.
set -eu
. "$(dirname "$0")/helpers.sh"

# The rotation is still going at the end: this is its 799th restart.
"$PROGRAM" --ticks 200000 > out
expect_line '^  C +199750 +199[0-9]{3} '
expect_line '^  wrong results accepted +0$'

# Heavy damage and loss. With these seeds the rotation once stopped for good, after a recovery had
# gone back to an older checkpoint than it needed to.
for seed in 8 11 21 120; do
  "$PROGRAM" --ticks 20000 --seed "$seed" --flip-chance 0.005 --drop-chance 0.5 > out
  expect_line '^  [A-D] +1[89][0-9]{3} +1[89][0-9]{3} '
done
