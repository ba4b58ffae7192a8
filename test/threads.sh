#!/bin/sh
# Only an optimized build has the vector code that users run, so this makes one.
set -e
folder=$(mktemp -d)
trap 'rm -r "$folder"' EXIT
stet build tests/threads.stet -o "$folder/threads"
STET_CORES=16 "$folder/threads"
