#!/bin/sh
# Data that's too large is refused, or stops early, in under 10 seconds and 500 MB, even where
# finding the features of as many simplices as the limit allows would take minutes.
set -eu
. bench/cases.sh

check() {
  expected=$1
  shift
  run "$@"
  test "$answer" = "$expected"
  test "$ms" -lt 10000
  test "$mb" -lt 500
}

run hashes 2000 1 25 3 1500000 refuse
at_25=$answer
test "${at_25%% built*}" = "up to 25.00000000: [2000, 103259, 432947, 286559]"
for size in 824765 1500000 4270238; do check "$at_25" hashes 2000 1 64 3 $size stop; done
check "too large at 26.00000000" hashes 2000 1 64 3 1500000 refuse

run hashes 2000 1 24 3 1500000 refuse
at_24=$answer
test "${at_24%% built*}" = "up to 24.00000000: [2000, 59830, 114399, 30772]"
check "$at_24" hashes 2000 1 64 3 824764 stop

check "up to 0.00000000: [1000, 0, 0, 0] built, [1000, 0, 0] alive, 1000 features" \
  ratings 1000 1 5 3 1000000 stop
check "too large at 1.00000000" ratings 1000 1 5 3 1000000 refuse
for way in stop refuse; do
  check "998 and 999 are -1 apart" bad_ratings 1000 1 5 3 1000000 $way
done

check "too large at 1.32760668" vectors 1000 1 any 3 1000000 refuse
