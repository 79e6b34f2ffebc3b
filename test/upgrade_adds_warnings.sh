#!/bin/sh
set -e
# A run that was stored before there were warnings gets its own, and is otherwise as it was. The old
# data has one finished run, and beside it are that run's reply and spreadsheet.
. "$(dirname "$0")/lib/common.sh"

run=/pipelines/01a2f077-e6ec-7933-9aaf-413ea902b224/runs/01a2f077-e6ec-7a95-ad00-f787ca2e6e5d

start_on_old_data before_warnings
eventually has ann $run '"delays"'

# These delays were worked out from the stored spreadsheet, one item at a time.
at_source='{"items":5000,"mean":47.00,"p50":46,"p95":90,"p99":94,"max":94,"pending":95000,"oldest_pending":94}'
end_to_end='{"items":4900,"mean":48.04,"p50":48,"p95":90,"p99":94,"max":94,"pending":95100,"oldest_pending":95}'
delays="\"delays\":{\"at_source\":$at_source,\"end_to_end\":$end_to_end}"
warnings='"warnings":[{"kind":"step_too_long","stage":"parse"}]'
expected=$(sed "s/}\$/,$delays,$warnings}/" "$old/run.json")
reply=$(call ann $run)
[ "$reply" = "$expected" ] || fail "the run isn't the same with delays and a warning added: $reply"
call ann $run/sheet.csv | cmp - "$old/sheet.csv" || fail "the spreadsheet has changed"
has ann "${run%/runs/*}/comparison" "Step may be too long" || fail "the page has no mark"
