#!/bin/sh
# `stet test` runs parallel loops in order, so only a built program shows what threads do.
set -eu

stet build test/any_cores.stet -o tmp/any_cores
for count in 1 2 3 4 7 16; do
  said=$(STET_CORES=$count tmp/any_cores)
  echo "$said"
  test "$said" = "The answers agree on $count cores."
done
