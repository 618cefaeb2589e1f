#!/bin/sh
# On 20,000 items, stopping early finds as much as being refused and asking again, and is no slower.
# A run takes only a second or two, so the times are totals over three cubes.
set -eu
. bench/run.sh

cube="cube --items 20000 --max-scale 2 --max-simplices 200000"
again_ms=0
stopping_ms=0
for seed in 1 2 3; do
  run $cube --seed $seed --ask-again
  again_ms=$((again_ms + ms))
  test "${answer%% at *}" != "too large"
  counts=${answer#*: }  # The two ways give different scale limits for the same edges.

  run $cube --seed $seed --stop-early
  stopping_ms=$((stopping_ms + ms))
  test "${answer#*: }" = "$counts"
done

test "$stopping_ms" -le "$again_ms"
