#!/bin/sh
# Counts how often the range is right, over thousands of faults and several calendars.
set -eu
. test/support/build.sh

compile test/confidence_on_average.cpp
"$out/confidence_on_average"
