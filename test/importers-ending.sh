#!/bin/sh
# Releases programs that say `must terminate`.
. test/importer/release.sh

one_corner 'must terminate' | release one-corner '[(0, 0)]'
