#!/bin/sh
set -e
# Opens data that was stored before runs had warnings. stored/ has that version's data folder, with
# one member and one finished run, and the reply and the spreadsheet that it gave for the run.
# Don't make them again with a later version.

stored=$(dirname "$0")/stored
run=/pipelines/01a2f077-e6ec-7933-9aaf-413ea902b224/runs/01a2f077-e6ec-7a95-ad00-f787ca2e6e5d

fail() { echo "stored.sh: $1" >&2; tail -n 20 server.log >&2; exit 1; }
call() { curl -sS --fail -b cookies -c cookies ${2:+--json "$2"} "$URL$1"; }

tar -xzf "$stored/data.tar.gz" --no-same-owner
DATA=data "$PROGRAM" >server.log 2>&1 &
server=$!
trap 'kill -KILL $server 2>/dev/null || true' EXIT
curl -sf -o /dev/null --retry 60 --retry-delay 1 --retry-all-errors "$URL/healthz" ||
  fail "the server didn't start"
call /login '{"name":"ann","password":"a long password"}' >/dev/null

for _ in $(seq 600); do
  reply=$(call "$run")
  case $reply in *'"delays"'*) break ;; esac
  sleep 0.1
done

# These delays were worked out from the stored spreadsheet, one item at a time.
at_source='{"items":5000,"mean":47.00,"p50":46,"p95":90,"p99":94,"max":94,"pending":95000,"oldest_pending":94}'
end_to_end='{"items":4900,"mean":48.04,"p50":48,"p95":90,"p99":94,"max":94,"pending":95100,"oldest_pending":95}'
delays="\"delays\":{\"at_source\":$at_source,\"end_to_end\":$end_to_end}"
warnings='"warnings":[{"kind":"step_too_long","stage":"parse"}]'
expected=$(sed "s/}\$/,$delays,$warnings}/" "$stored/run.json")
[ "$reply" = "$expected" ] || fail "the run isn't the same with delays and a warning added: $reply"
call "$run/sheet.csv" | cmp - "$stored/sheet.csv" || fail "the spreadsheet has changed"
call "${run%/runs/*}/comparison" | grep -q "Step may be too long" || fail "the page has no mark"
