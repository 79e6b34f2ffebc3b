#!/bin/sh
set -e
# Opens data that was stored before queues could start with items. empty_queues/ has that version's
# data folder, with the README's pipeline, and the reply that it gave for the baseline. Don't make
# them again with a later version.

stored=$(dirname "$0")/empty_queues
old_run=/pipelines/01a2f0c4-11f9-7b19-9507-1b2889e4adc1/runs/01a2f0c4-11f9-7688-ae76-bc08bd909322
sheet_digest=05f524e10d86031f9dafbf264c833a702e7f694cd4d983f45101e706a14fb5f1

fail() { echo "empty_queues.sh: $1" >&2; tail -n 20 server.log >&2; exit 1; }
call() { curl -sS --fail -b cookies -c cookies ${2:+--json "$2"} "$URL$1"; }
without_id() { cut -d , -f 2-; }

# Checks that the run at this path is just as the stored baseline was, apart from its id.
check() {
  for _ in $(seq 600); do
    reply=$(call "$1" | without_id)
    case $reply in *'"status":"finished"'*) break ;; esac
    sleep 0.1
  done

  [ "$reply" = "$(without_id <"$stored/run.json")" ] || fail "$1 isn't as before: $reply"
  call "$1/sheet.csv" | sha256sum | grep -q $sheet_digest || fail "$1 has another spreadsheet"
  call "${1%/runs/*}/comparison" >page.html
  if grep -q "starts with" page.html; then fail "the page of $1 speaks of starting items"; fi
}

tar -xzf "$stored/data.tar.gz" --no-same-owner
DATA=data "$PROGRAM" >server.log 2>&1 &
server=$!
trap 'kill -KILL $server 2>/dev/null || true' EXIT
curl -sf -o /dev/null --retry 60 --retry-delay 1 --retry-all-errors "$URL/healthz" ||
  fail "the server didn't start"
call /login '{"name":"ann","password":"a long password"}' >/dev/null
check $old_run

# The same pipeline again, with an initial depth of 0 in each stage.
scenario=$(sed 's/.*"scenario"://; s/,"summary".*//; s/"capacity"/"initial_depth":0,&/g' "$stored/run.json")
created=$(call /pipelines "{\"name\":\"zeros\",\"scenario\":$scenario}")
check "/pipelines/$(echo "$created" | cut -d '"' -f 4)/runs/$(echo "${created#*\"runs\"}" | cut -d '"' -f 4)"
