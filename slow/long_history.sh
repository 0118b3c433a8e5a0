#!/bin/sh
# Downloads a history that's larger than one request may hold in memory. It takes about a minute.
# Build the program first.
set -e
project=$(cd "$(dirname "$0")/.." && pwd)
folder=$(mktemp -d)
trap 'rm -r "$folder"' EXIT
cd "$folder"
CHANGES=20000 PORT=${PORT:-18080} PROGRAM=$project/tmp/main "$project/test/largest.py"
