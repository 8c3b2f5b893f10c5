#!/bin/sh
# Runs test/largest.py with a whole page of fully annotated weighings, and 20 corrections undone at
# once, which takes a few minutes. Run it from the project's top, after `stet build`.
set -eu
project=$PWD
scratch=$(mktemp -d)
trap 'rm -r "$scratch"' EXIT
cd "$scratch"
DATABASE_URL= DATA=data ANNOTATED=100 UNDONE=20 PORT=${PORT:-18200} PROGRAM="$project/tmp/main" \
  "$project/kit/bin/with-database" python3 "$project/test/largest.py"
