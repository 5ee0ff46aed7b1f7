#!/bin/sh
# Fills a family to its quotas, which takes some minutes. PROGRAM is the built server's full path.
set -e
script="$(cd "$(dirname "$0")/.." && pwd)/test/large_family.py"
folder=$(mktemp -d)
trap 'rm -rf "$folder"' EXIT
cd "$folder"
PORT="${PORT:-8099}" "$script" 1
