#!/bin/sh
# Runs whole searches among stray crashes, and times the largest. It runs in the package's folder.
set -eu

out=dist/strays
. cpp/build.sh

compile strays
$out/strays
