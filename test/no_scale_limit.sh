#!/bin/sh
# With no scale limit, memory goes by the edges that fit, and not by all those that are measured.
set -eu
. bench/cases.sh

for shape in cube sorted_cube; do
  run $shape 20000 1 any 3 100000000 refuse
  test "$answer" = "too large at 0.10365129"
  test "$mb" -lt 1000
done

# Whatever the order, the ties and the dimension, these take under 10 bytes per simplex allowed.
seed=1
for shape in cube sorted_cube inward_cube countdown hashes; do
  for dimension in 2 3; do
    seed=$((seed + 1))
    run $shape 6000 $seed any $dimension 20000000 refuse
    test "${answer% at *}" = "too large"
    test "$mb" -lt 200
  done
done
