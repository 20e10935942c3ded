#!/bin/sh
# Runs README.md's example by the commands that follow it, and compares what it prints.
set -eu
. test/support/build.sh

# Usage: block NUMBER. It prints a fenced block of README.md, where the example is number 1.
block() {
  awk -v wanted="$1" '
    /^```/ { if (fences || $0 == "```cpp") fences++; next }
    fences == 2 * wanted - 1
  ' README.md
}

work=$(mktemp -d)
trap 'rm -r "$work"' EXIT
ln -s "$PWD/cpp" "$work/cpp"
ln -s "$out" "$work/out"
block 1 > "$work/hunt.cpp"
block 2 > "$work/commands.sh"

(cd "$work" && sh -e commands.sh) > "$work/printed.txt"
[ -s "$work/printed.txt" ]
block 3 | diff - "$work/printed.txt"
