#!/bin/sh
# With no scale limit, memory goes by the edges that fit, and not by all those that are measured.
set -eu
. bench/run.sh

for shape in cube sorted_cube; do
  run $shape --items 20000 --max-simplices 100000000
  test "$answer" = "too large at 0.10365129"
  test "$mb" -lt 1000
done
