#!/bin/sh
# Asks for ranges by size, in unfinished hunts and in the largest search.
set -eu
. test/support/build.sh

compile test/short_ranges.cpp
"$out/short_ranges"
