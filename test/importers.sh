#!/bin/sh
# Releases a program that makes every call.
. test/importer/release.sh

release every-call "$(answers 4)" < test/importer/main.stet
