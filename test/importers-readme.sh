#!/bin/sh
# Releases README.md's examples, and checks that each prints what's shown below it.
. test/importer/release.sh

# Prints README.md's block number $2, of those in the language $1.
block() {
  awk -v fence='```'"$1" -v wanted="$2" \
    '/^```/ { inside = $0 == fence && ++seen == wanted; next } inside' README.md
}

examples=$(grep -c '^```stet$' README.md)  # This fails if there are none.
for n in $(seq "$examples"); do
  block stet "$n" | release "example-$n" "$(block text "$n")"
done
