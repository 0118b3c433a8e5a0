#!/bin/sh
# Downloads a history that's larger than one request may hold in memory, with as many proposals
# pending as a technician may have. It does that with proposals of one frame, and then of 50. It
# takes about ten minutes. Build the program first.
set -e
project=$(cd "$(dirname "$0")/.." && pwd)
folder=$(mktemp -d)
trap 'rm -r "$folder"' EXIT
export CHANGES=20000 WIDE_CHANGES=500 PENDING=1000 PORT="${PORT:-18080}" PROGRAM="$project/tmp/main"
for script in largest largest_proposals; do
  mkdir "$folder/$script"
  cd "$folder/$script"
  "$project/test/$script.py"
done
