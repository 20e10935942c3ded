#!/bin/sh
# Counts how often the range is right, in hunts among stray crashes.
set -eu
. test/support/build.sh

compile test/confidence_among_strays.cpp
"$out/confidence_among_strays"
