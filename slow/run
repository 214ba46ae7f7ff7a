#!/bin/sh
# Runs the scripts that it's given, or all of this folder's, each against tmp/main with new data.
# Run it from the project's top, after `stet build`.
set -e
[ $# -gt 0 ] || set -- $(grep -l '^fn main' slow/*.stet)
export PROGRAM="${PROGRAM:-$PWD/tmp/main}" PORT="${PORT:-8091}"
export URL="http://127.0.0.1:$PORT"
DATA=$(mktemp -d)
export DATA
trap 'rm -rf "$DATA"' EXIT
for script; do
  rm -rf "${DATA:?}"/*
  stet run "$script"
  echo "$script passed"
done
