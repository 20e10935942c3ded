#!/bin/sh
# Builds the library for C++, and runs the C++ tests. The sanitizers catch what the wrapper leaks or
# frees twice. It runs in the package's folder.
set -eu

out=dist/test
stet build nightly.stet --lib c -o $out
cc -O2 -c $out/nightly_rt.c -o $out/nightly_rt.o
cc -O2 -c $out/nightly_try.c -o $out/nightly_try.o

compile() {
  c++ -std=c++17 -O1 -Wall -Wextra -Werror -fsanitize=address,undefined -fno-sanitize-recover=all \
    -I$out "cpp/$1.cpp" $out/nightly_rt.o $out/nightly_try.o $out/libnightly.a -pthread -o "$out/$1"
}

compile tests
$out/tests
