#!/bin/sh
# Data that's too large is refused, or stops early, in under 10 seconds and 500 MB, even where
# finding the features of as many simplices as the limit allows would take minutes.
set -eu
. bench/run.sh

check() {
  expected=$1
  shift
  run "$@"
  test "$answer" = "$expected"
  test "$ms" -lt 10000
  test "$mb" -lt 500
}

hashes="hashes --items 2000"
run $hashes --max-scale 25 --max-simplices 1500000
at_25=$answer
test "${at_25%% built*}" = "up to 25.00000000: [2000, 103259, 432947, 286559]"
for size in 824765 1500000 4270238; do
  check "$at_25" $hashes --max-scale 64 --max-simplices $size --stop-early
done
check "too large at 26.00000000" $hashes --max-scale 64 --max-simplices 1500000

run $hashes --max-scale 24 --max-simplices 1500000
at_24=$answer
test "${at_24%% built*}" = "up to 24.00000000: [2000, 59830, 114399, 30772]"
check "$at_24" $hashes --max-scale 64 --max-simplices 824764 --stop-early

options="--items 1000 --max-scale 5 --max-simplices 1000000"
check "up to 0.00000000: [1000, 0, 0, 0] built, [1000, 0, 0] alive, 1000 features" \
  ratings $options --stop-early
check "too large at 1.00000000" ratings $options
check "998 and 999 are -1 apart" bad_ratings $options --stop-early
check "998 and 999 are -1 apart" bad_ratings $options

check "too large at 1.32760668" vectors --items 1000 --max-simplices 1000000
