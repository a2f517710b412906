#!/bin/sh
# Releases programs whose own claims name calls that they don't make.
. test/importer/release.sh

release size 1 < test/importer/own_claim.stet
sed 's|points.size()|points.corners()|' test/importer/own_claim.stet | release corners '[(1, 2)]'

# Which of the package's functions are built decides whether such a claim is refused.
enter every-claim < test/importer/every_claim.stet
mv src/main.stet no_calls
for call in 'size()' 'insert(1, up)' 'corners()' 'locate(up)' 'farthest(up)' 'crossing(up, origin)'
do
  echo "Calling only $call"
  sed "s|^fn main() {|&\n  var other = Hull<Int>.new()\n  _ = other.$call|" no_calls > src/main.stet
  stet release
done
