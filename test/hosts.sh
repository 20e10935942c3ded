#!/bin/sh
# Builds the library for C++, and runs the C++ tests. It runs in the package's folder.
set -eu

out=dist/test
stet build nightly.stet --lib c -o $out
cc -O2 -c $out/nightly_rt.c -o $out/nightly_rt.o
cc -O2 -c $out/nightly_try.c -o $out/nightly_try.o

compile() {
  name=$1
  shift
  c++ -std=c++17 -O2 -Wall -Wextra -Werror "$@" -I$out "cpp/$name.cpp" \
    $out/nightly_rt.o $out/nightly_try.o $out/libnightly.a -pthread -o "$out/$name"
}

# The sanitizers catch what the wrapper leaks or frees twice. They'd make the hunts too slow.
compile tests -fsanitize=address,undefined -fno-sanitize-recover=all
$out/tests

compile hunts
$out/hunts
