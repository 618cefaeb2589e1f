#!/bin/sh
# The cube of test/no_scale_limit.sh, stopping early. Run this from the project's top.
set -eu
. bench/cases.sh

for shape in cube sorted_cube; do
  run $shape 20000 1 any 3 100000000 stop
  test "${answer%% built*}" = "up to 0.10365127: [20000, 825883, 11450139, 87703825]"
  test "$mb" -lt 1000
done
