#!/bin/sh
# Runs two of the scripts in test/ at sizes that take a few minutes each. Run `stet build` first.
set -e
top=$(cd "$(dirname "$0")/.." && pwd)
folder=$(mktemp -d)
trap 'rm -rf "$folder"' EXIT
cd "$folder"
export PROGRAM="$top/tmp/main" PORT="${PORT:-18080}"

# This holds about 180,000 files.
DATA=full MEMORY=128M "$top/test/full_memory.py"

# These deletes go on for long enough that an upload gives up waiting.
DATA=cleared FILES=600000 CALLERS=64 "$top/test/clearing_out.py"
