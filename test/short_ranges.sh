#!/bin/sh
# Asks for ranges by size, in unfinished hunts and in the largest. It runs in the package's folder.
set -eu

out=dist/short_ranges
. cpp/build.sh

compile short_ranges
$out/short_ranges
