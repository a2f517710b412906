#!/bin/sh
# Releases README.md's examples.
. test/importer/release.sh

example() {
  awk -v wanted="$1" '/^```/ { inside = /stet/ && ++seen == wanted; next } inside' README.md
}

example 1 | release boats \
'[(0, 0), (6, 0), (3, 9)]
[(3, 2)] replaces [(3, 9)]
["Skua"]
[(3, 2), (6, 0), (5, 7)]
true ["Petrel"]
[("Gull", (0, 0))] left [(3, 2), (6, 0), (5, 7)]'

example 2 | release frame \
'[{"x":0,"y":0},{"x":6,"y":0},{"x":3,"y":2}]
{"exposed":[{"x":3,"y":9}],"hidden":[{"x":3,"y":2}]}
[(0, 0), (6, 0), (3, 9)]'
