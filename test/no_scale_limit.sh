#!/bin/sh
# With no scale limit, memory goes by the edges that fit, and not by all those that are measured.
set -eu
. bench/cases.sh

for shape in cube sorted_cube; do
  run $shape 20000 1 any 3 100000000 refuse
  test "$answer" = "too large at 0.10365129"
  test "$mb" -lt 1000
done
