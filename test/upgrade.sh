#!/bin/sh
set -e
# Opens data that was stored before runs had delays. upgrade/ has that version's data folder, in
# which Ann has 30 runs of a million steps and then the README's pipeline, and the reply that it gave
# for that pipeline's baseline. Don't make them again with a later version.

stored=$(dirname "$0")/upgrade
long=/pipelines/01a2f0a0-f3c6-7abb-9706-13d6df415fdb
run=/pipelines/01a2f0a1-0751-7392-84dc-57032aa2d5f1/runs/01a2f0a1-0751-7ca9-84a4-e57c431c03a6
sheet_digest=05f524e10d86031f9dafbf264c833a702e7f694cd4d983f45101e706a14fb5f1

fail() { echo "upgrade.sh: $1" >&2; tail -n 20 server.log >&2; exit 1; }

# Runs a command until it succeeds, for up to two minutes.
eventually() {
  for _ in $(seq 1200); do
    if "$@"; then return; fi
    sleep 0.1
  done
  fail "gave up on: $*"
}

start() {
  DATA=data "$PROGRAM" >>server.log 2>&1 &
  server=$!
  eventually curl -sf -o /dev/null "$URL/healthz"
}

# call MEMBER PATH [JSON]
call() { curl -sS --fail -b "$1.cookies" -c "$1.cookies" ${3:+--json "$3"} "$URL$2"; }

# has MEMBER PATH TEXT COUNT: whether the reply has the text at least that many times.
has() { [ "$(call "$1" "$2" | grep -oF "$3" | wc -l)" -ge "$4" ]; }

tar -xzf "$stored/data.tar.gz" --no-same-owner
trap 'kill -KILL $server 2>/dev/null || true' EXIT
start
for member in ann bo; do
  call $member /login "{\"name\":\"$member\",\"password\":\"a long password\"}" >/dev/null
done

# The baseline is the last of Ann's runs, so its turn hasn't come.
[ "$(call ann $run)" = "$(cat "$stored/run.json")" ] || fail "the run isn't as it was stored"
has ann "${run%/runs/*}/comparison" "being worked out" 1 || fail "the row doesn't explain itself"

stage='{"name":"parse","service_rate":1,"capacity":4,"high_watermark":4,"low_watermark":3}'
short="{\"name\":\"short\",\"scenario\":{\"steps\":10,\"arrivals\":{\"rate\":1},\"stages\":[$stage]}}"
for member in ann bo; do
  id=$(call $member /pipelines "$short" | cut -d '"' -f 4)
  eventually has $member "/pipelines/$id" '"delays"' 1
done

eventually has ann $long '"delays"' 1
if has ann $long '"delays"' 30; then fail "the new runs waited for all of the old ones"; fi
kill -KILL $server
wait $server || true
start
has ann $long '"status":"finished"' 30 || fail "a stored run isn't finished"

trillion='"end_to_end":{"items":999998000000,"mean":250001.50,"p50":250001,"p95":475001,"p99":495001,'
trillion=$trillion'"max":500001,"pending":1000002000000,"oldest_pending":500000}'
eventually has ann $long "$trillion" 30
eventually has ann $run '"delays"' 1

at_source='{"items":3360,"mean":1.34,"p50":0,"p95":10,"p99":13,"max":15,"pending":0}'
end_to_end='{"items":3344,"mean":19.53,"p50":18,"p95":43,"p99":45,"max":46,"pending":16,"oldest_pending":3}'
delays="\"delays\":{\"at_source\":$at_source,\"end_to_end\":$end_to_end}"
expected=$(sed "s/\"warnings\"/$delays,&/" "$stored/run.json")
reply=$(call ann $run)
[ "$reply" = "$expected" ] || fail "the run isn't the same with delays added: $reply"
call ann $run/sheet.csv | sha256sum | grep -q $sheet_digest || fail "the spreadsheet has changed"
