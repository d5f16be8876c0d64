#!/bin/sh
# Runs test/unread.py with one report a second, which takes about four minutes.
# First run `stet build && stet build src/speaker`.
set -e
project=$(cd "$(dirname "$0")/.." && pwd)
folder=$(mktemp -d)
trap 'rm -r "$folder"' EXIT
cd "$folder"
PROGRAM="$project/tmp/main" BIN="$project/tmp" PORT="${PORT:-7400}" "$project/test/unread.py" full
