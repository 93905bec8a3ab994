#!/bin/sh
# Runs test/run.py on the built tmp/main with a full region, which takes a few minutes.
set -e
project=$(cd "$(dirname "$0")/.." && pwd)
folder=$(mktemp -d)
trap 'rm -rf "$folder"' EXIT
cd "$folder"
POSTS=50000 PROGRAM="$project/tmp/main" PORT="${PORT:-18231}" "$project/test/run.py"
