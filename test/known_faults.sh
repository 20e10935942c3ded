#!/bin/sh
# Runs whole hunts for faults whose rates are known.
set -eu
. test/support/build.sh

compile test/known_faults.cpp
"$out/known_faults"
