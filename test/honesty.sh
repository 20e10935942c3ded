#!/bin/sh
# Counts how often the range is right, over thousands of searches. It runs in the package's folder.
set -eu

out=dist/honesty
. cpp/build.sh

compile honesty
$out/honesty
