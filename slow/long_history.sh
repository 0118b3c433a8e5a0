#!/bin/sh
# Downloads a history that's larger than one request may hold in memory, with as many proposals
# pending as a technician may have. It takes about ten minutes. Build the program first.
set -e
project=$(cd "$(dirname "$0")/.." && pwd)
folder=$(mktemp -d)
trap 'rm -r "$folder"' EXIT
cd "$folder"
CHANGES=20000 PENDING=1000 PORT=${PORT:-18080} PROGRAM=$project/tmp/main "$project/test/largest.py"
