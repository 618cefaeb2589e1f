#!/bin/sh
# Finding the features and outlining those that last takes at most three times as long as finding
# them alone. The worst case is a void that dies just under the scale limit, as these do.
set -eu

work=$(mktemp -d)
trap 'rm -rf "$work"' EXIT
stet build bench/main.stet -o "$work/bench"

# Each line that the benchmark prints ends in a time: first for finding, and then for outlining.
check() {
  "$work/bench" "$@" > "$work/times"
  cat "$work/times"
  awk '{ ms[NR] = $(NF - 1) } END { exit !(NR == 2 && ms[1] + ms[2] <= 3 * ms[1]) }' "$work/times"
}

# Other scripts run beside this one, and can slow just one half of a run, so each gets two tries.
check sphere 300 1.7 3 0.5 || check sphere 300 1.7 3 0.5
check torus 1000 1.82 3 0.5 || check torus 1000 1.82 3 0.5
