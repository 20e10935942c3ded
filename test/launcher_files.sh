#!/bin/sh
# Watches the launcher's folder at each of its system calls.
set -eu

if [ "$(uname)" != Linux ]; then
  echo "it needs Linux's ptrace" > "$SKIP_FILE"
  exit 0
fi

. test/support/build.sh

compile cpp/launcher/launcher.cpp
compile test/launcher_files.cpp
work=$(mktemp -d)
trap 'rm -r "$work"' EXIT

(cd "$work" && "$out/launcher_files" "$out/launcher")
