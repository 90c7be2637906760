#!/bin/sh
# Runs test/largest.py with every component naming all 32 themes, which takes over a minute.
# Run it from the project's top.
set -e
stet build
DATA=$(mktemp -d)
trap 'rm -rf "$DATA"' EXIT
export DATA PORT="${PORT:-18080}" PROGRAM=tmp/main
URL="http://127.0.0.1:$PORT" kit/bin/with-database test/largest.py --all-themes
