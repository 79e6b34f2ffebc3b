#!/bin/sh
set -e
# Fills the built server's memory, which a simulation can't do. Every run that gets 201 has to finish
# without anyone deleting anything for it.
. "$(dirname "$0")/lib/common.sh"

# pipeline STEPS: 20 stages and 100 bursts, so that its runs take as much memory as any.
pipeline() {
  stages=$(seq -s , -f '{"name":"s%g","service_rate":2,"capacity":100,"high_watermark":80,"low_watermark":40}' 20)
  bursts=$(seq -s , -f '{"start":%g,"length":1,"extra_rate":1,"period":200}' 100)
  echo "{\"name\":\"p\",\"scenario\":{\"steps\":$1,\"arrivals\":{\"rate\":3,\"bursts\":[$bursts]},\"stages\":[$stages]}}"
}

# add MEMBER JSON: sets id and lists the pipeline in `kept`, or returns 1 if it gets 507.
add() {
  case $(as "$1" -o reply -w '%{http_code}' --json "$2" "$URL/pipelines") in
    201) id=$(id_in <reply); echo "$1 $id" >>kept ;;
    507) return 1 ;;
    *) fail "a pipeline got $(cat reply)" ;;
  esac
}

# fill JSON MEMBER...: each adds 20 pipelines of 50 runs, many at a time, until something gets 507.
fill() {
  described=$1
  shift
  for owner in "$@"; do
    for _ in $(seq 20); do
      add "$owner" "$described" || return 0
      as "$owner" --parallel -o /dev/null -w '%{http_code}\n' --json '{"name":"r","stages":[]}' \
        "$URL/pipelines/$id/runs?n=[1-49]" >statuses
      if grep -qv '201\|507' statuses; then fail "runs got $(sort -u statuses)"; fi
      if grep -q 507 statuses; then return; fi
    done
  done
  fail "memory never filled"
}

delete_oldest() {
  read -r owner id <kept
  as "$owner" --fail -X DELETE "$URL/pipelines/$id"
  sed -i 1d kept
}

none_waiting() { as "$1" -sf -o reply "$URL/pipelines/$2" && ! grep -q '"status":"waiting"' reply; }
all_finish() { while read -r owner id; do eventually none_waiting "$owner" "$id"; done <kept; }

start_server STET_MEMORY=512M
for member in ann bo cy di ed flo gus hal ivy jo; do sign_up $member; done

fill "$(pipeline 1000)" ann cy di ed flo gus hal

# Bo's long run is either refused and leaves nothing, or finishes.
sizes='"capacity":100,"high_watermark":80,"low_watermark":40'
stages="{\"name\":\"a\",\"service_rate\":2,$sizes},{\"name\":\"b\",\"service_rate\":1,$sizes}"
long="{\"name\":\"long\",\"scenario\":{\"steps\":1000000,\"arrivals\":{\"rate\":3},\"stages\":[$stages]}}"
until add bo "$long"; do
  [ "$(as bo "$URL/pipelines")" = '{"pipelines":[]}' ] || fail "a refused pipeline was saved"
  delete_oldest
done
eventually none_waiting bo "$id"
grep -q '"finished":999996' reply || fail "Bo's run has the wrong result"
all_finish

# Runs now come faster than they finish, so their results have yet to take their memory.
for _ in 1 2 3; do delete_oldest; done
fill "$(pipeline 100000)" ivy jo
kill_server
start_server STET_MEMORY=512M
all_finish

read -r owner id <kept
as "$owner" --fail -o /dev/null "$URL/pipelines/$id/comparison" || fail "a full server can't show a page"
kill_server

# With less memory than that, it says what it needs, and stores nothing.
for limit in 128M 511M; do
  status=0
  STET_MEMORY=$limit DATA=unused timeout 20 "$PROGRAM" >server.log 2>&1 || status=$?
  [ $status -eq 2 ] && grep -q 'at least 512 MB' server.log && [ ! -e unused ] ||
    fail "it wasn't refused with $limit"
done
