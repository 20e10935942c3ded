#!/bin/sh
# Builds the library for C++, and runs the C++ tests. It runs in the package's folder.
set -eu

out=dist/test
. cpp/build.sh

# The sanitizers catch what the wrapper leaks or frees twice. They'd make the hunts too slow.
compile tests -fsanitize=address,undefined -fno-sanitize-recover=all
$out/tests

compile hunts
$out/hunts

compile low_memory
$out/low_memory
