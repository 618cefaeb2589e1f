#!/bin/sh
# Holds sparse networks whose links differ in length to the bound of `check_network`.
set -eu
. bench/run.sh

seed=1
for shape in weighted thin popular small_world; do
  seed=$((seed + 1))
  check_network $shape --items 30000 --seed $seed
done
