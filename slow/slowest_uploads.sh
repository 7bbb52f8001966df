#!/bin/sh
# Runs the heaviest uploads that are allowed through tmp/main, on a new database that it reaches at
# 20 Mbit/s. It takes 7 minutes or so, and several GB of memory.
set -e
cd "$(dirname "$0")/.."
DATA=$(mktemp -d)
trap 'rm -r "$DATA"' EXIT
PORT=${PORT:-8312}
export DATA PORT URL="http://127.0.0.1:$PORT" PROGRAM="${PROGRAM:-tmp/main}"
unset DATABASE_URL
kit/bin/with-database test/heavy_parts.py --largest
