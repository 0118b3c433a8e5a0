#!/bin/sh
# Tests the page's script against a fake browser.
set -e
if ! command -v node >/dev/null; then
  echo "Node isn't installed." >"$SKIP_FILE"
  exit 0
fi

node "$(dirname "$0")/browser/live.test.js"
