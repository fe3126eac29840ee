#!/bin/sh
# Fills 128 MB with about 180,000 files, which takes a few minutes. Run `stet build` first.
set -e
top=$(cd "$(dirname "$0")/.." && pwd)
folder=$(mktemp -d)
trap 'rm -rf "$folder"' EXIT
cd "$folder"
MEMORY=128M PROGRAM="$top/tmp/main" PORT="${PORT:-18080}" "$top/test/full_memory.py"
