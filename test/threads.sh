#!/bin/sh
# Only an optimized build has the vector code that users run, so this makes one. The second is what
# a processor without AVX-512 runs.
set -e
folder=$(mktemp -d)
trap 'rm -r "$folder"' EXIT
stet build tests/threads.stet -o "$folder/threads"
STET_CORES=16 "$folder/threads"
stet build --no-avx512 tests/threads.stet -o "$folder/threads"
STET_CORES=16 "$folder/threads"
