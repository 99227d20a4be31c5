#!/bin/sh
# Tallies the most projects that a manager can have, each of the largest size and with 50 sites.
# Build the program first, and run this from the project's top. Its database takes about 4 GB.
set -e
DATA=$(mktemp -d)
trap 'rm -rf "$DATA"' EXIT
export DATA PROGRAM="${PROGRAM:-tmp/main}" PORT="${PORT:-8097}"
kit/bin/with-database python3 test/many_sites.py "${1:-500}"
