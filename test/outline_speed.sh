#!/bin/sh
# Finding the features and outlining those that last takes at most three times as long as finding
# them alone. The worst case is a void that dies just under the scale limit, as these do.
set -eu
. bench/run.sh

check() {
  run "$@" --outline 0.5
  test "$ms_with_outlines" -le $((3 * ms))
}

check sphere --items 300 --max-scale 1.7
check torus --items 1000 --max-scale 1.82
