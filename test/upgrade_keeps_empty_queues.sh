#!/bin/sh
set -e
# A run whose queues start empty is as it was before there were initial depths, whether it's stored
# or new. The old data has the README's pipeline, and beside it is the reply for its baseline.
. "$(dirname "$0")/lib/common.sh"

old_run=/pipelines/01a2f0c4-11f9-7b19-9507-1b2889e4adc1/runs/01a2f0c4-11f9-7688-ae76-bc08bd909322
sheet_digest=05f524e10d86031f9dafbf264c833a702e7f694cd4d983f45101e706a14fb5f1

without_id() { cut -d , -f 2-; }

# Checks that the run at this path is just as the stored baseline was, apart from its id.
check() {
  eventually has_finished ann "$1"
  reply=$(call ann "$1" | without_id)
  [ "$reply" = "$(without_id <"$old/run.json")" ] || fail "$1 isn't as before: $reply"
  check_sheet "$1" $sheet_digest
  call ann "${1%/runs/*}/comparison" >page.html
  if grep -q "starts with" page.html; then fail "the page of $1 speaks of starting items"; fi
}

start_on_old_data before_initial_depths
check $old_run

# The same pipeline again, with an initial depth of 0 in each stage.
scenario=$(sed 's/.*"scenario"://; s/,"summary".*//; s/"capacity"/"initial_depth":0,&/g' "$old/run.json")
check "$(call ann /pipelines "{\"name\":\"zeros\",\"scenario\":$scenario}" | baseline_in)"
