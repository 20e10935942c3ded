#!/bin/sh
# Runs whole hunts among stray crashes, and times the largest search.
set -eu
. test/support/build.sh

compile test/strays.cpp
"$out/strays"
