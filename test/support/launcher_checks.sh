# Runs the named checks of test/launcher.sh, and has the words that they're written in.
launcher=$out/launcher
work=$(mktemp -d)
said=$work/said errors=$work/errors
running=
trap '[ -z "$running" ] || echo "FAILED: $running" >&2; rm -r "$work"' EXIT

# Usage: check NAME. It calls that function in an empty folder, and the first failure ends the run.
check() {
  running=$1
  mkdir "$work/$1"
  (cd "$work/$1"; "$1")
  running=
}

fail() {
  printf '%s\n' "$*" >&2
  exit 1
}

# Usage: expect COMMAND
expect() {
  "$@" || fail "this doesn't hold: $*"
}

# Usage: expect_status STATUS ARGUMENTS. What the launcher prints is left in $said and $errors.
expect_status() {
  wanted=$1 status=0
  shift
  "$launcher" "$@" > "$said" 2> "$errors" || status=$?
  [ $status = "$wanted" ] || fail "launcher $*: status $status, not $wanted. $(cat "$errors")"
}

# Usage: launch ARGUMENTS
launch() {
  expect_status 0 "$@"
}

# Usage: expect_said PATTERN. A line that the last launcher printed has to match.
expect_said() {
  grep -q "$1" "$said" || fail "no line matches \"$1\", in what ends with: $(tail -n 5 "$said")"
}

# Usage: expect_files [NAMES]. The folder has to hold just these.
expect_files() {
  expect [ "$(ls -A | paste -s -d ' ' -)" = "$*" ]
}
