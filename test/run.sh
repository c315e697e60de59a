#!/bin/sh
# Runs the built program on a long flight and on a large memory.
set -eu

expect_line() {
  grep -qE -- "$1" out || { echo "expected a line like '$1', but got:"; tail -n 20 out; exit 1; }
}

# The rotation is still going at the end: this is its 799th restart.
"$PROGRAM" --ticks 200000 > out
expect_line '^  C +199750 +199[0-9]{3} '
expect_line '^  wrong results accepted +0$'

# 16 MB for each computer, of which one page is fetched.
"$PROGRAM" --ticks 490 --pages 262144 --flip-chance 0 --flip 10:A:123456:7 > out
expect_line '^  A +250 .* 123456$'
expect_line '^  pages repaired +1$'

# A recovery that has some 55,000 pages to fetch. This takes a few seconds.
timeout 60 "$PROGRAM" --ticks 64500 --restart-every 64000 --pages 262144 --flip-chance 1 \
  --command-every 64 > out
expect_line '^  pages repaired +5[0-9]{4}$'

# Heavy damage and loss. With these seeds the rotation once stopped for good, after a recovery had
# gone back to an older checkpoint than it needed to.
for seed in 8 11 21 120; do
  "$PROGRAM" --ticks 20000 --seed "$seed" --flip-chance 0.005 --drop-chance 0.5 > out
  expect_line '^  [A-D] +1[89][0-9]{3} +1[89][0-9]{3} '
done

# A report that can't be written is an error.
if [ -w /dev/full ]; then
  for options in '' '--runs 2'; do
    status=0
    "$PROGRAM" $options > /dev/full 2> out || status=$?
    [ "$status" = 3 ] || { echo "expected exit code 3 on a full disk, but got $status"; exit 1; }
    expect_line '^turns: output was lost: '
  done
fi
