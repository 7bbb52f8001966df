#!/bin/sh
# Runs the largest build that's allowed through tmp/main, on a new database. It takes 150 s or so.
set -e
cd "$(dirname "$0")/.."
DATA=$(mktemp -d)
trap 'rm -r "$DATA"' EXIT
PORT=${PORT:-8311}
export DATA PORT URL="http://127.0.0.1:$PORT" PROGRAM="${PROGRAM:-tmp/main}"
unset DATABASE_URL
kit/bin/with-database test/large_build.py --largest
