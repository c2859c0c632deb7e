#!/bin/sh
# Runs test/run.stet with a call for each of the full day's 10,000 lots, which takes over a minute.
set -e
top=$(cd "$(dirname "$0")/.." && pwd)
work=$(mktemp -d)
trap 'rm -rf "$work"' EXIT

cd "$top"
stet build
stet build test/run.stet -o "$work/run"
cd "$work"
export PORT="${PORT:-8089}"
PROGRAM="$top/tmp/main" URL="http://127.0.0.1:$PORT" LOTS_PER_CALL=1 ./run
