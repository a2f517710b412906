#!/bin/sh
# Releases programs whose own claims name calls that they don't make.
. test/importer/release.sh

release size 1 < test/importer/own_claim.stet
sed 's|points.size()|points.corners()|' test/importer/own_claim.stet | release corners '[(1, 2)]'
