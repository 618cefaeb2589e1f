#!/bin/sh
# A sparse network's loops and voids take at most three times as long as its edges alone.
set -eu
. bench/cases.sh

check() {
  run "$@" 1 1 1000000 refuse
  edges_ms=$ms
  run "$@" 1 3 1000000 refuse
  test "$ms" -le $((3 * edges_ms))
}

check network 50000 1
seed=1
for shape in weighted thin popular small_world; do
  seed=$((seed + 1))
  check $shape 30000 $seed
done
