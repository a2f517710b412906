#!/bin/sh
# Releases a program whose own claims rest on each of the package's promises.
. test/importer/release.sh

release promises done < test/importer/promises.stet
