#!/bin/sh
# The benchmark's image, counts, listings and joins have to be the same on any number of cores, and
# in either order of adding. Its 600,000 facts make ten parts and several rounds of batches.
set -eu

work=$(mktemp -d)
trap 'rm -rf "$work"' EXIT
stet build bench/dump/main.stet -o "$work/dump"

# Prints the sizes and checksums, without the times.
results() {
  STET_CORES=$1 "$work/dump" 60000 $2 > "$work/timed"
  sed -E 's/ +[0-9.]+ ms//' "$work/timed"
}

results 1 "" > "$work/expected"
grep -q '^finish  [0-9]* bytes, checksum' "$work/expected"
for cores in 1 2 3 4 8; do
  for order in "" shuffled; do
    results "$cores" "$order" > "$work/found"
    diff "$work/expected" "$work/found" || { echo "wrong on $cores cores $order"; exit 1; }
  done
done
