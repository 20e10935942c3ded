#!/bin/sh
# Counts how often the range is right, over thousands of hunts.
set -eu
. test/support/build.sh

compile test/confidence.cpp
"$out/confidence"
