#!/bin/sh
# Runs test/statewide.py with every seat of its largest exam and its largest room full of spans, so
# that one ACCEPT writes tens of MB. It takes several minutes. Run it from the project's top.
set -e
stet build
project=$PWD
folder=$(mktemp -d)
trap 'rm -r "$folder"' EXIT
cd "$folder"
STUTTERING=3000 PORT=${PORT:-7003} PROGRAM=$project/tmp/main "$project/test/statewide.py"
