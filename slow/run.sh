#!/bin/sh
# Builds the server, and runs the scripts that are too slow for the gate, each in an empty folder.
set -e
cd "$(dirname "$0")/.."
stet build
export PROGRAM="$PWD/tmp/main" PORT="${PORT:-18080}" PYTHONPATH="$PWD/test"
for script in "$PWD"/slow/*.py; do
  folder=$(mktemp -d tmp/slow.XXXXXX)
  (cd "$folder" && "$script")
  rm -r "$folder"
  echo "${script##*/}: passed"
done
