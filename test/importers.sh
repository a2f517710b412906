#!/bin/sh
# Releases README.md's example, and a program that makes every call.
. test/importer/release.sh

sed -n '/^```stet$/,/^```$/p' README.md | grep -v '^```' | release readme \
'[(0, 0), (6, 0), (3, 9)]
[(3, 2)] replaces [(3, 9)]
["Skua"]
[(3, 2), (6, 0), (5, 7)]
true ["Petrel"]
[("Gull", (0, 0))] left [(3, 2), (6, 0), (5, 7)]'

release every-call "$(answers 4)" < test/importer/main.stet
