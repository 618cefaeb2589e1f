#!/bin/sh
# On 20,000 items, stopping early finds as much as being refused and asking again, and is no slower.
set -eu

work=$(mktemp -d)
trap 'rm -rf "$work"' EXIT
stet build bench/main.stet -o "$work/bench"

# The benchmark prints its counts of simplices and features, and then a time.
is_no_slower() {
  for way in stop retry; do "$work/bench" cube 20000 2 3 "$way" 200000; done > "$work/times"
  cat "$work/times"
  awk '{ ms[NR] = $(NF - 1) } END { exit !(NR == 2 && ms[1] <= ms[2]) }' "$work/times"
}

# Other scripts run beside this one, and can slow just one of the two runs, so it gets three tries.
is_no_slower || is_no_slower || is_no_slower
test "$(sed 's/, [0-9]* ms$//' "$work/times" | uniq | wc -l)" -eq 1
