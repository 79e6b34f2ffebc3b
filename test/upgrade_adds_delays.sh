#!/bin/sh
set -e
# Runs that were stored before there were delays get them, even after a kill, and new runs don't wait
# for that. In the old data, Ann has 30 runs of a million steps and then the README's pipeline.
# Beside it is the reply for that pipeline's baseline.
. "$(dirname "$0")/lib/common.sh"

long=/pipelines/01a2f0a0-f3c6-7abb-9706-13d6df415fdb
run=/pipelines/01a2f0a1-0751-7392-84dc-57032aa2d5f1/runs/01a2f0a1-0751-7ca9-84a4-e57c431c03a6
sheet_digest=05f524e10d86031f9dafbf264c833a702e7f694cd4d983f45101e706a14fb5f1

start_on_old_data before_delays
log_in bo

# The baseline is the last of Ann's runs, so its turn hasn't come.
[ "$(call ann $run)" = "$(cat "$old/run.json")" ] || fail "the run isn't as it was stored"
has ann "${run%/runs/*}/comparison" "being worked out" || fail "the row doesn't explain itself"

stage='{"name":"parse","service_rate":1,"capacity":4,"high_watermark":4,"low_watermark":3}'
short="{\"name\":\"short\",\"scenario\":{\"steps\":10,\"arrivals\":{\"rate\":1},\"stages\":[$stage]}}"
for member in ann bo; do
  id=$(call $member /pipelines "$short" | id_in)
  eventually has $member "/pipelines/$id" '"delays"'
done

eventually has ann $long '"delays"'
if has ann $long '"delays"' 30; then fail "the new runs waited for all of the old ones"; fi
kill_server
start_server
has_finished ann $long 30 || fail "a stored run isn't finished"

trillion='"end_to_end":{"items":999998000000,"mean":250001.50,"p50":250001,"p95":475001,"p99":495001,'
trillion=$trillion'"max":500001,"pending":1000002000000,"oldest_pending":500000}'
eventually has ann $long "$trillion" 30
eventually has ann $run '"delays"'

at_source='{"items":3360,"mean":1.34,"p50":0,"p95":10,"p99":13,"max":15,"pending":0}'
end_to_end='{"items":3344,"mean":19.53,"p50":18,"p95":43,"p99":45,"max":46,"pending":16,"oldest_pending":3}'
delays="\"delays\":{\"at_source\":$at_source,\"end_to_end\":$end_to_end}"
expected=$(sed "s/\"warnings\"/$delays,&/" "$old/run.json")
reply=$(call ann $run)
[ "$reply" = "$expected" ] || fail "the run isn't the same with delays added: $reply"
check_sheet $run $sheet_digest
