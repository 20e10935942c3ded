#!/bin/sh
# Runs whole hunts among stray crashes.
set -eu
. test/support/build.sh

compile test/strays.cpp
"$out/strays"
