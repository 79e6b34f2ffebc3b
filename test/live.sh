#!/bin/sh
set -e
# Tests the script that updates an open comparison page, against the built server. The simulated
# browser only runs what Stet compiled, so this needs the system's Node.js, version 20 or later.

if ! command -v nodejs >/dev/null; then
  echo "there's no nodejs on the PATH" >"$SKIP_FILE"
  exit 0
fi

"$PROGRAM" >server.log 2>&1 &
server=$!
trap 'kill -KILL $server 2>/dev/null || true' EXIT
nodejs "$(dirname "$0")/live/cases.mjs" || { tail -n 20 server.log >&2; exit 1; }
