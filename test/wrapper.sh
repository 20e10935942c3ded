#!/bin/sh
# Tests each call of cpp/nightly.hpp.
set -eu
. test/support/build.sh

# The sanitizers catch what the wrapper leaks or frees twice.
compile test/wrapper.cpp -fsanitize=address,undefined -fno-sanitize-recover=all
"$out/wrapper"
