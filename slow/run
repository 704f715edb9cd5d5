#!/bin/sh
# Builds the server, and runs each script in this folder on a new database, as `stet test --scripts`
# does for those in test/.
set -eu
cd "$(dirname "$0")/.."
project=$PWD
stet build

scratch=$(mktemp -d)
trap 'rm -rf "$scratch"' EXIT
cd "$scratch"
unset DATABASE_URL
export PROGRAM="$project/tmp/main" PORT="${PORT:-8080}" PYTHONPATH="$project/test"
for script in "$project"/slow/*.py; do
  name=$(basename "$script")
  DATA="$name.data" "$project/kit/bin/with-database" "$script"
  echo "slow/$name passed."
done
