#!/bin/sh
# Whatever the order, the ties and the dimension, a refusal with no scale limit takes under 10 bytes
# for each simplex allowed.
set -eu
. bench/run.sh

seed=1
for shape in cube sorted_cube inward_cube countdown hashes; do
  for dimension in 2 3; do
    seed=$((seed + 1))
    run $shape --items 6000 --seed $seed --max-dimension $dimension --max-simplices 20000000
    test "${answer% at *}" = "too large"
    test "$mb" -lt 200
  done
done
