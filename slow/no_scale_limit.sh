#!/bin/sh
# The cube of test/no_scale_limit.sh, stopping early. Run this from the project's top.
set -eu
. bench/run.sh

for shape in cube sorted_cube; do
  run $shape --items 20000 --max-simplices 100000000 --stop-early
  test "${answer%% built*}" = "up to 0.10365127: [20000, 825883, 11450139, 87703825]"
  test "$mb" -lt 1000
done
