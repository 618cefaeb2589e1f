#!/bin/sh
# Holds a sparse network, whose links are all the same length, to the bound of `check_network`.
set -eu
. bench/run.sh

check_network network --items 50000
