#!/bin/sh
# Counts how often a range that's asked for by size is right, in unfinished hunts.
set -eu
. test/support/build.sh

compile test/confidence_by_size.cpp
"$out/confidence_by_size"
