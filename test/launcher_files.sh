#!/bin/sh
# Watches the launcher's folder at each of its system calls. It runs in the package's folder.
set -eu

if [ "$(uname)" != Linux ]; then
  echo "it needs Linux's ptrace" > "$SKIP_FILE"
  exit 0
fi

out=dist/launcher_files
. cpp/build.sh

compile launcher
compile launcher_files
programs=$PWD/$out
work=$(mktemp -d)
trap 'rm -r "$work"' EXIT

(cd "$work" && "$programs/launcher_files" "$programs/launcher")
