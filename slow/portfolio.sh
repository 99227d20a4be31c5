#!/bin/sh
# Tallies the most projects that a manager can have, each of the largest size. Build the program
# first, and run this from the project's top. It uses a database of its own, of about 2 GB.
set -e
DATA=$(mktemp -d)
trap 'rm -rf "$DATA"' EXIT
export DATA PROGRAM="${PROGRAM:-tmp/main}" PORT="${PORT:-8097}"
kit/bin/with-database python3 test/largest.py "${1:-500}"
