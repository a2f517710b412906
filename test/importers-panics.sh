#!/bin/sh
# Checks what README.md says of the two `must` lines about panics.
. test/importer/release.sh

one_corner 'must only panic explicitly' | release allowed '[(0, 0)]'

# If this is ever released, README.md and NOTES.md have one limit too many.
one_corner 'must not panic' | enter refused
cd "$work/refused"
if stet release > log 2>&1; then exit 1; fi
grep '`insert` may panic, and `must not panic` covers' log
