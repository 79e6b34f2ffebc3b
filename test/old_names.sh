#!/bin/sh
set -e
# Opens data that was stored when any name was allowed. old_names/ has that version's data folder, in
# which the pipeline " " has the stages "store" and "store " and a run named "a\nb", and the reply
# that it gave for the pipeline. Don't make them again with a later version.

stored=$(dirname "$0")/old_names
pipeline=/pipelines/01a2f127-cbce-7008-b4ff-c0021382e7bc
old_run=$pipeline/runs/01a2f127-cbd0-7b37-bbdd-ca72fa687182
sheet_digest=392af64c4baf6f7a98f4d3e28d8d181e0e418d9038245ec9fef25c1ca395f519

fail() { echo "old_names.sh: $1" >&2; tail -n 20 server.log >&2; exit 1; }
call() { curl -sS --fail -b cookies -c cookies ${2:+--json "$2"} "$URL$1"; }
stages_in() { sed 's/"summary".*//' | grep -o '"name":"store *","service_rate":[0-9]*' | paste -sd ' ' -; }

tar -xzf "$stored/data.tar.gz" --no-same-owner
DATA=data "$PROGRAM" >server.log 2>&1 &
server=$!
trap 'kill -KILL $server 2>/dev/null || true' EXIT
curl -sf -o /dev/null --retry 60 --retry-delay 1 --retry-all-errors "$URL/healthz" ||
  fail "the server didn't start"
call /login '{"name":"ann","password":"a long password"}' >/dev/null

call $pipeline | cmp -s - "$stored/pipeline.json" || fail "the pipeline isn't as it was stored"
call $old_run/sheet.csv | sha256sum | grep -q $sheet_digest || fail "the spreadsheet has changed"
call / | grep -qF "<a href='$pipeline/comparison'>(no name)</a>" || fail "there's no link to click"

faster='{"name":"faster","stages":[{"stage":"store ","service_rate":5}]}'
run=$pipeline/runs/$(call $pipeline/runs "$faster" | cut -d '"' -f 4)
[ "$(call "$run" | stages_in)" = '"name":"store","service_rate":2 "name":"store ","service_rate":5' ] ||
  fail "the new run didn't change just its stage"

for _ in $(seq 600); do
  if call "$run" | grep -q '"status":"finished"'; then exit 0; fi
  sleep 0.1
done
fail "the new run didn't finish"
