#!/bin/sh
set -e
# Runs the largest pipeline that the limits allow through the built server, for what a simulation
# can't show: real files, real CPU limits, and whether one member's long runs hold up another's.
. "$(dirname "$0")/lib/common.sh"

# add_runs MEMBER PIPELINE COUNT, which sets run_id to the last one's id. Each changes every setting.
add_runs() {
  entries=$(for i in $(seq 20); do
    printf '{"stage":"%080d","service_rate":%d.125,"capacity":999999999,' "$i" $((1000000 - i * 20000))
    printf '"high_watermark":999999998,"low_watermark":499999999}\n'
  done | paste -sd , -)
  for _ in $(seq "$3"); do
    run_id=$(call "$1" "/pipelines/$2/runs" "{\"name\":\"again\",\"stages\":[$entries]}" | id_in)
  done
}

# pipeline STEPS: 20 stages, each nearly full and slower than the one before, and 100 repeating bursts.
pipeline() {
  stages=$(for i in $(seq 20); do
    printf '{"name":"%080d","service_rate":%d.5,"capacity":1000000000,' "$i" $((1000000 - i * 20000))
    printf '"high_watermark":999999999,"low_watermark":500000000,"initial_depth":999999998}\n'
  done | paste -sd , -)
  bursts=$(for i in $(seq 100); do
    echo "{\"start\":$i,\"length\":500,\"period\":$((900 + i)),\"extra_rate\":1000000}"
  done | paste -sd , -)
  arrivals="{\"rate\":1000000,\"bursts\":[$bursts]}"
  echo "{\"name\":\"p\",\"scenario\":{\"steps\":$1,\"arrivals\":$arrivals,\"stages\":[$stages]}}"
}

start_server
sign_up ann
sign_up bo

short=$(pipeline 200)
long_id=$(call ann /pipelines "$(pipeline 1000000)" | id_in)
add_runs ann "$long_id" 15
run=/pipelines/$long_id/runs/$run_id

short_id=$(call bo /pipelines "$short" | id_in)
eventually has_finished bo "/pipelines/$short_id"
if has_finished ann "/pipelines/$long_id" 14; then fail "Bo's run waited behind Ann's"; fi

# The runs that are still waiting outlast a kill, and members still take turns.
late_id=$(call bo /pipelines "$(pipeline 1000000)" | id_in)
kill_server
start_server
eventually has_finished bo "/pipelines/$late_id"
if has_finished ann "/pipelines/$long_id" 16; then fail "after the restart, Bo's run waited behind Ann's"; fi
eventually has_finished ann "/pipelines/$long_id" 16

# A chart has at most 200 points, so this is as large as a page gets.
add_runs bo "$short_id" 49
eventually has_finished bo "/pipelines/$short_id" 50
charts=$(call bo "/pipelines/$short_id/comparison" | grep -o '<svg' | wc -l)
[ "$charts" -eq 1000 ] || fail "the page has $charts charts"

finished=$(call ann "$run" | grep -o '"finished":[0-9]*' | cut -d : -f 2)
call ann "$run" | grep -q "\"end_to_end\":{\"items\":$finished," || fail "the delays miss some items"
last_row=$(call ann "$run/sheet.csv" | tail -n 1 | tr -d '\r')
case $last_row in
  1000000,*,"$finished") ;;
  *) fail "the summary says that $finished finished, but the sheet ends with $last_row" ;;
esac

kill -TERM $server
wait $server || fail "the server didn't stop cleanly"
