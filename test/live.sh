#!/bin/sh
set -e
# Tests the script that updates an open comparison page, against the built server. The simulated
# browser only runs what Stet compiled, so this needs the system's Node.js, version 20 or later.
. "$(dirname "$0")/lib/common.sh"

if ! command -v nodejs >/dev/null; then
  echo "there's no nodejs on the PATH" >"$SKIP_FILE"
  exit 0
fi

start_server
nodejs "$test_folder/live/cases.mjs" || fail "a case failed"
