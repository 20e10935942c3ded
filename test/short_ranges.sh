#!/bin/sh
# Asks for ranges by size, in unfinished hunts.
set -eu
. test/support/build.sh

compile test/short_ranges.cpp
"$out/short_ranges"
