#!/bin/sh
# Tests what the launcher prints, and what it does to its file.
set -eu
. test/support/build.sh

compile cpp/launcher/launcher.cpp
work=$(mktemp -d)
trap 'rm -r "$work"' EXIT

# A hunt that's paused and resumed ends exactly as one that wasn't.
$out/launcher "$work/whole.json" > "$work/whole.txt"
grep -q '^Last good: build 57 ' "$work/whole.txt"
grep -q '^First bad: build 59 ' "$work/whole.txt"
$out/launcher "$work/parts.json" 20 | grep '^Paused after 20 trials'
$out/launcher "$work/parts.json" | grep '^Settled'
cmp "$work/whole.json" "$work/parts.json"

# Usage: expect_refused WORDS < HISTORY. The launcher has to give that error, and change nothing.
expect_refused() {
  tee "$work/refused.json" > "$work/was.json"
  status=0
  $out/launcher "$work/refused.json" > /dev/null 2> "$work/error.txt" || status=$?
  if [ $status != 1 ] || ! grep -q "$1" "$work/error.txt"; then
    echo "wasn't refused with \"$1\"" >&2
    exit 1
  fi
  cmp "$work/refused.json" "$work/was.json"
}

head -c 500 "$work/whole.json" | expect_refused "can't be read"

# A history is another archive's if its builds differ in any way, wherever that is.
$out/launcher "$work/paused.json" 20 > /dev/null
expect_other_archive() {
  sed "$1" "$work/paused.json" | expect_refused "another archive's history"
}

expect_other_archive 's/"build \([0-9]\)/"real \1/g'
expect_other_archive 's/"2026-/"2027-/g'
expect_other_archive 's/"2026-04-/"2026-05-/g'
expect_other_archive 's/],"rarity"/,{"name":"build 90","date":"2026-04-07"}&/'
expect_other_archive 's/{"name":"build 0","date":"2026-01-01"},//'
for build in $(seq 0 89); do
  expect_other_archive "s/\"build $build\"/\"other\"/"
done
for build in $(seq 0 88); do
  # This gives a build the date of the next one.
  dates="\(\"build $build\",\"date\":\)[^}]*\(},[^,]*,\"date\":\)\([^}]*\)"
  expect_other_archive "s/$dates/\1\3\2\3/"
done

# With --strays, good builds crash too. The hunt still finds the fault, and counts those crashes.
$out/launcher --strays 10 "$work/strays.json" > "$work/strays.txt"
grep -q '^Last good: build 57 ' "$work/strays.txt"
grep -q '^First bad: build 59 ' "$work/strays.txt"
strays=$(awk '$4 == "crash" && $3 + 0 <= 57' "$work/strays.txt" | wc -l)
[ "$strays" -gt 0 ]
grep -q "^Crashes put down as strays: $strays (allowing for one run in 10)" "$work/strays.txt"
[ "$(grep -c stray "$work/whole.txt")" = 0 ]

# A resumed history keeps its setting, and its archive keeps the strays.
$out/launcher "$work/kept.json" 20 --strays 10 > /dev/null
$out/launcher "$work/kept.json" > /dev/null
cmp "$work/strays.json" "$work/kept.json"

# The option changes the setting and no trial, even if there's no trial to make.
$out/launcher --strays 20 "$work/kept.json" 0 | grep -q 'one run in 20)'
sed 's/"stray_rarity":10,/"stray_rarity":20,/' "$work/strays.json" | cmp - "$work/kept.json"

# Usage: expect_status STATUS ARGUMENTS. The launcher has to change no history, and begin none.
expect_status() {
  wanted=$1
  shift
  for name in strays unborn; do
    status=0
    $out/launcher "$work/$name.json" "$@" > /dev/null 2>&1 || status=$?
    [ $status = "$wanted" ]
  done
  cmp "$work/strays.json" "$work/was.json"
  [ ! -e "$work/unborn.json" ]
}

cp "$work/strays.json" "$work/was.json"
for bad in 1 1000001 -5 0; do expect_status 1 --strays $bad; done
for bad in '' ten 2.5 99999999999999999999; do expect_status 2 --strays "$bad"; done
expect_status 2 --strays
expect_status 2 --strays 10 20 30

# Usage: expect_usage ARGUMENTS. The launcher has to give just its usage line, and write nothing.
mkdir "$work/empty"
launcher=$out/launcher
expect_usage() {
  status=0
  said=$(cd "$work/empty" && "$launcher" "$@" 2>&1) || status=$?
  if [ $status != 2 ] || [ -n "$(ls -A "$work/empty")" ] ||
    [ "$said" != 'usage: launcher [--strays N] HISTORY_FILE [MAX_TRIALS]' ]; then
    echo "wasn't refused with the usage line: $*" >&2
    exit 1
  fi
}

expect_usage --help
expect_usage -h 0
expect_usage --strays=10 20

# Whatever follows the dash, it can't stand for any part of a good command, or be added to one.
for option in - -- -0 -5 -x --x --stray --strays= --strays10 --STRAYS -strays '- a' -/a --a.json; do
  for command in @ '@ 0' '@ 2' 'h @' '@ h' '@ h 2' 'h @ 2' 'h 2 @' '@ 10 h' 'h @ 10' \
    '--strays 10 @' '@ --strays 10' '@ 2 --strays 10' 'h --strays 10 @'; do
    set --
    for word in $command; do
      if [ "$word" = @ ]; then set -- "$@" "$option"; else set -- "$@" "$word"; fi
    done
    expect_usage "$@"
  done
done

# A history can still have such a name.
(cd "$work" && "$launcher" ./-odd 2) | grep '^Paused after 2 trials'
$out/launcher "$work/-odd" 0 | grep '^Paused after 2 trials'
$out/launcher "$work/s.json" 20 --strays 10 | grep 'one run in 10)'

# Trials that are made through a link are saved in the history that it points to.
$out/launcher "$work/target.json" 20 > /dev/null
ln -s target.json "$work/link.json"
$out/launcher "$work/link.json" > /dev/null
cmp "$work/whole.json" "$work/target.json"
[ -L "$work/link.json" ]

# A link to a history that's out of reach isn't taken for a new hunt.
ln -s unplugged/hunt.json "$work/dangling.json"
status=0
$out/launcher "$work/dangling.json" > /dev/null 2>&1 || status=$?
[ $status = 1 ]
[ -L "$work/dangling.json" ]

# Nor is one in a folder that's out of reach.
status=0
$out/launcher "$work/unplugged/hunt.json" 0 > /dev/null 2>&1 || status=$?
[ $status = 1 ]

# What's printed to a closed stream doesn't end up in the history.
$out/launcher "$work/closed.json" 20 >&- 2>&-
stdbuf -o0 $out/launcher "$work/closed.json" 0 >&- 2>&-
cmp "$work/paused.json" "$work/closed.json"

# A save that fails leaves the last history, and no other file.
mkdir "$work/full"
cp "$work/paused.json" "$work/full/hunt.json"
status=0
(trap '' XFSZ && ulimit -f 1 && $out/launcher "$work/full/hunt.json" > /dev/null 2>&1) || status=$?
[ $status = 1 ]
cmp "$work/paused.json" "$work/full/hunt.json"
[ "$(ls -A "$work/full")" = hunt.json ]

# Histories whose names differ by an ending are separate hunts, whichever is begun first.
for ending in new lock; do
  mkdir "$work/$ending"
  $out/launcher "$work/$ending/hunt.$ending" 30 > /dev/null
  $out/launcher "$work/$ending/hunt" 1 > /dev/null
  $out/launcher "$work/$ending/hunt.$ending" 0 | grep '^Paused after 30 trials'
  $out/launcher "$work/$ending/hunt" 0 | grep '^Paused after 1 trials'

  $out/launcher "$work/$ending/first" 1 > /dev/null
  $out/launcher "$work/$ending/first.$ending" 30 | grep '^Paused after 30 trials'
done

# Nor is a history reached through a link that has such a name.
$out/launcher "$work/keep.json" 30 > /dev/null
cp "$work/keep.json" "$work/was.json"
ln -s keep.json "$work/c.json.new"
$out/launcher "$work/c.json" 1 | grep '^Paused after 1 trials'
[ "$(readlink "$work/c.json.new")" = keep.json ]
cmp "$work/keep.json" "$work/was.json"

# A new history's mode comes from the umask, and saving keeps any other that it's given.
umask 022
$out/launcher "$work/h.json" 5 > /dev/null
[ "$(stat -c %a "$work/h.json")" = 644 ]
chmod 600 "$work/h.json"
$out/launcher "$work/h.json" 1 | grep '^Paused after 6 trials'
[ "$(stat -c %a "$work/h.json")" = 600 ]
chmod 664 "$work/h.json"
$out/launcher "$work/h.json" 1 | grep '^Paused after 7 trials'
[ "$(stat -c %a "$work/h.json")" = 664 ]

# Two launchers that are started together lose none of each other's trials.
for _ in $(seq 10); do
  rm -f "$work/two.json"
  $out/launcher "$work/two.json" 10 > /dev/null 2>&1 &
  $out/launcher "$work/two.json" 10 > /dev/null 2>&1 &
  wait
  cmp "$work/paused.json" "$work/two.json"
done

# However many run at once, under whatever name, it's as if they had taken turns. Each succeeds,
# each trial is reported once, and the history has them all.
ln -s shared.json "$work/alias.json"
for count in 3 8 24; do
  rm -f "$work/shared.json" "$work/turns.json" "$work"/said.*
  $out/launcher "$work/shared.json" 1 > "$work/said.0"
  for number in $(seq $count); do
    name=$([ $((number % 2)) = 0 ] && echo shared || echo alias)
    { $out/launcher "$work/$name.json" 3 2> /dev/null || echo "$number. failed"; } \
      > "$work/said.$number" &
  done
  wait

  $out/launcher "$work/turns.json" $((1 + 3 * count)) | grep '[0-9]\. ' > "$work/turns.txt"
  cat "$work"/said.* | grep '[0-9]\. ' | sort -n | diff "$work/turns.txt" -
  cmp "$work/turns.json" "$work/shared.json"
done

# One that's killed at any point leaves a history that the next can finish.
for delay in $(seq 0.001 0.001 0.020); do
  rm -f "$work/killed.json"
  timeout --foreground -s KILL "$delay" $out/launcher "$work/killed.json" > /dev/null || true
  timeout 60 $out/launcher "$work/killed.json" > /dev/null
  cmp "$work/whole.json" "$work/killed.json"
done
