#!/bin/sh
# The network of test/network.sh, at 100,000 people. Run this from the project's top.
set -eu
. bench/run.sh

check_network network --items 100000
test "${answer%% alive*}" = "up to 1.00000000: [100000, 799719, 3675, 238] built, [1, 696271, 25]"
test "${answer##*, }" = "cycles of up to 7"
