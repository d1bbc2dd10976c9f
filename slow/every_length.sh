#!/bin/sh
# Runs test/largest_plan.py with 100 lengths in every talk, which takes about a minute.
# Run `stet build` first.
cd "$(dirname "$0")/.." || exit
folder=$(mktemp -d) || exit
trap 'rm -r "$folder"' EXIT
PORT=${PORT:-8090} DATA=$folder/data PROGRAM=tmp/main python3 test/largest_plan.py --every-length
