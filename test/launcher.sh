#!/bin/sh
# Tests what the launcher prints, and what it does to its file. It runs in the package's folder.
set -eu

out=dist/launcher
. cpp/build.sh

compile launcher
work=$(mktemp -d)
trap 'rm -r "$work"' EXIT

# A hunt that's paused and resumed ends exactly as one that wasn't.
$out/launcher "$work/whole.json" > "$work/whole.txt"
grep -q '^Last good: build 57 ' "$work/whole.txt"
grep -q '^First bad: build 59 ' "$work/whole.txt"
$out/launcher "$work/parts.json" 20 | grep '^Paused after 20 trials'
$out/launcher "$work/parts.json" | grep '^Settled'
cmp "$work/whole.json" "$work/parts.json"

# A damaged history is an error, and isn't overwritten.
head -c 500 "$work/whole.json" | tee "$work/cut.json" > "$work/was.json"
status=0
$out/launcher "$work/cut.json" 2> "$work/error.txt" || status=$?
[ $status = 1 ]
grep -q "can't be read" "$work/error.txt"
cmp "$work/cut.json" "$work/was.json"

# So is the history of another 90 builds.
$out/launcher "$work/paused.json" 20 > /dev/null
sed 's/"build \([0-9]\)/"real \1/g' "$work/paused.json" | tee "$work/other.json" > "$work/was.json"
status=0
$out/launcher "$work/other.json" 2> "$work/error.txt" || status=$?
[ $status = 1 ]
grep -q "another archive's history" "$work/error.txt"
cmp "$work/other.json" "$work/was.json"
