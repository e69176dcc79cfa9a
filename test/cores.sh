#!/usr/bin/env bash
# Plays the same histories on one core and on several, with real threads. Each collection is checked
# against the rules, and all that a caller sees has to be the same on any number of cores.
set -euo pipefail
folder=$(mktemp -d)
trap 'rm -rf "$folder"' EXIT

stet build tests/support/print_histories.stet -o "$folder/histories"
expected=$(STET_CORES=1 "$folder/histories" | cksum)
for cores in 2 8; do
  seen=$(STET_CORES=$cores "$folder/histories" | cksum)
  if [ "$seen" != "$expected" ]; then
    echo "$cores cores gave other results than one core" >&2
    exit 1
  fi
done
