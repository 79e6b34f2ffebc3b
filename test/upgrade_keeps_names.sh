#!/bin/sh
set -e
# Names that were stored when any name was allowed keep working. In the old data, the pipeline " " has
# the stages "store" and "store " and a run named "a\nb". Beside it is the reply for that pipeline.
. "$(dirname "$0")/lib/common.sh"

pipeline=/pipelines/01a2f127-cbce-7008-b4ff-c0021382e7bc
old_run=$pipeline/runs/01a2f127-cbd0-7b37-bbdd-ca72fa687182
sheet_digest=392af64c4baf6f7a98f4d3e28d8d181e0e418d9038245ec9fef25c1ca395f519

stages_in() { sed 's/"summary".*//' | grep -o '"name":"store *","service_rate":[0-9]*' | paste -sd ' ' -; }

start_on_old_data before_name_checks
call ann $pipeline | cmp -s - "$old/pipeline.json" || fail "the pipeline isn't as it was stored"
check_sheet $old_run $sheet_digest
has ann / "<a href='$pipeline/comparison'>(no name)</a>" || fail "there's no link to click"

faster='{"name":"faster","stages":[{"stage":"store ","service_rate":5}]}'
run=$pipeline/runs/$(call ann $pipeline/runs "$faster" | id_in)
[ "$(call ann "$run" | stages_in)" = '"name":"store","service_rate":2 "name":"store ","service_rate":5' ] ||
  fail "the new run didn't change just its stage"
eventually has_finished ann "$run"
