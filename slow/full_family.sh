#!/bin/sh
# Fills a family to its quotas, which takes some minutes. PROGRAM is the built server's full path.
set -e
scripts="$(cd "$(dirname "$0")/.." && pwd)/test"
folder=$(mktemp -d)
trap 'rm -rf "$folder"' EXIT
for script in large_family crowded_pictures; do
  mkdir "$folder/$script"
  cd "$folder/$script"
  PORT="${PORT:-8099}" "$scripts/$script.py" 1
done
