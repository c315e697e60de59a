#!/bin/sh
# Runs the built program on long flights with rescue.
set -eu
. "$(dirname "$0")/helpers.sh"

# Without rescue, each of these missions waits for good for a page. slow/missions.sh flies all 40.
"$PROGRAM" --ticks 100000 --flip-chance 0.01 --rescue-after 100 --seed 5 --runs 3 > out
for seed in 5 6 7; do
  expect_line "^$seed,39[0-9],[0-9]+,1,[0-9]+,[0-9]+,0,(99[0-9]{3})?,24[0-9]{3},[0-9]+,0\$"
done

# Some 28,000 uploads, all through a million ticks. This takes seconds.
timeout 120 "$PROGRAM" --ticks 1000000 --flip-chance 0.01 --rescue-after 1 --upload-every 1 > out
expect_line '^  pages uploaded +2[0-9]{4}$'
expect_line '^  [A-D] +999[0-9]{3} +999[0-9]{3} '

# The rotation goes on to the end, but the results stop at under a quarter of the way.
"$PROGRAM" --ticks 1000000 --flip-chance 0.01 --rescue-after 100 --seed 9 --runs 1 > out
expect_line '^9,341,1470,1,999889,0,0,996853,54500,781999,0$'
