#!/bin/sh
# Releases programs that say `must terminate`.
. test/importer/release.sh

one_corner 'must terminate' | release one-corner '[(0, 0)]'

# This reaches each of the package's loops and recursions. test/importers.sh expects the same
# answers without the line.
{ echo 'must terminate'; cat test/importer/main.stet; } | release every-call "$(answers 4)"
