#!/bin/sh
# Runs each call out of memory.
set -eu
. test/support/build.sh

compile test/low_memory.cpp
"$out/low_memory"
