#!/bin/sh
# Releases a program that makes every call.
. test/importer/release.sh

release usual-keys "$(answers_for Int Text bytes record)" every_call < test/importer/usual_keys.stet
