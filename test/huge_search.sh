#!/bin/sh
# Checks and times each question on the largest search.
set -eu
. test/support/build.sh

compile test/huge_search.cpp
"$out/huge_search"
