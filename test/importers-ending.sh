#!/bin/sh
# Releases programs that say `must terminate`.
. test/importer/release.sh

one_corner 'must terminate' | release one-corner '[(0, 0)]'

# This reaches each of the package's loops and recursions. test/importers-calls.sh expects the same
# answers without the line.
{ echo 'must terminate'; cat test/importer/usual_keys.stet; } |
  release usual-keys "$(answers_for Int Text bytes record)" every_call
