#!/bin/sh
# The network of test/network.sh, at 100,000 people. Run this from the project's top.
set -eu
. bench/cases.sh

run network 100000 1 1 1 1000000 refuse
edges_ms=$ms
run network 100000 1 1 3 1000000 refuse
test "$ms" -le $((3 * edges_ms))
test "${answer%% alive*}" = "up to 1.00000000: [100000, 799719, 3675, 238] built, [1, 696271, 25]"
test "${answer##*, }" = "cycles of up to 7"
