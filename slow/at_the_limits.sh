#!/bin/sh
# Runs scripts from test/ with the largest inputs that are allowed, each on a new database. Run
# `stet build` first, or set PROGRAM. With no arguments, it runs both of these:
#   test/large_build.py            takes 150 s or so
#   test/slow_link_heavy_parts.py  takes 7 minutes or so, and several GB of memory
set -e
cd "$(dirname "$0")/.."
[ $# -gt 0 ] || set -- test/large_build.py test/slow_link_heavy_parts.py

databases=$(mktemp -d)
trap 'rm -r "$databases"' EXIT
PORT=${PORT:-8311}
export PORT URL="http://127.0.0.1:$PORT" PROGRAM="${PROGRAM:-tmp/main}"
unset DATABASE_URL
for script in "$@"; do
  DATA=$(mktemp -d "$databases/XXXXXX") kit/bin/with-database "$script" --largest
done
