#!/bin/sh
set -e
# One member's downloads mustn't hold up another member. Computing takes no time in a simulation, so
# this needs the built server. Each check compares two amounts of work, and has no time limit that a
# slow machine could miss.

fail() { echo "downloads.sh: $1" >&2; tail -n 20 server.log >&2; exit 1; }

# Runs a command until it succeeds, for up to two minutes.
eventually() {
  for _ in $(seq 1200); do
    if "$@"; then return; fi
    sleep 0.1
  done
  fail "gave up on: $*"
}

# Adds a pipeline of Ann's with this many steps and 20 stages, and prints its sheet's address.
add_sheet() {
  stages=$(for i in $(seq 20); do
    printf '{"name":"%d","service_rate":%d,"capacity":1000000000,' "$i" $((1000000 - i * 20000))
    printf '"high_watermark":9000000,"low_watermark":5000000}\n'
  done | paste -sd , -)
  scenario="{\"steps\":$1,\"arrivals\":{\"rate\":1000000},\"stages\":[$stages]}"
  curl -sS --fail -b ann.cookies --json "{\"name\":\"p\",\"scenario\":$scenario}" "$URL/pipelines" |
    sed -E "s|^\{\"id\":\"([^\"]*)\".*\"id\":\"([^\"]*)\".*|$URL/pipelines/\1/runs/\2/sheet.csv|"
}

# time_for COUNT ADDRESS STATUS prints how many milliseconds Ann's requests take, one after another.
time_for() {
  curl -sS -b ann.cookies -o /dev/null -w '%{http_code} %{time_total}\n' "$2?[1-$1]" >times
  [ "$(grep -c "^$3 " times)" -eq "$1" ] || fail "some requests didn't get $3"
  awk '{ total += $2 } END { printf "%d", total * 1000 }' times
}

"$PROGRAM" >server.log 2>&1 &
server=$!
trap 'kill -KILL $server $ann 2>/dev/null || true' EXIT
eventually curl -sf -o /dev/null "$URL/healthz"
for member in ann bo; do
  curl -sS --fail -o /dev/null -c $member.cookies "$URL/join" \
    --json "{\"name\":\"$member\",\"password\":\"a long password\"}"
done

short=$(add_sheet 5000)
long=$(add_sheet 1000000)

# Ann keeps 50 downloads going, which is one for each run of a full pipeline, and they all succeed.
# If Bo had to wait for those ahead of him, hundreds of hers would end during his 20 requests.
curl --no-progress-meter --parallel --parallel-immediate --parallel-max 50 -b ann.cookies \
  -o /dev/null -w '%{stderr}%{http_code}\n' "$short?[1-5000]" 2>statuses &
ann=$!
has_ended() { [ "$(wc -l <statuses)" -ge "$1" ]; }
eventually has_ended 50
before=$(wc -l <statuses)
curl -sS --fail -b bo.cookies -H 'connection: close' -o /dev/null "$URL/pipelines?[1-20]"
ended=$(($(wc -l <statuses) - before))
kill $ann
[ $ended -lt 200 ] || fail "Bo's 20 requests took as long as $ended of Ann's downloads"
if grep -v 200 statuses; then fail "some of Ann's downloads failed"; fi

# A download that's refused does none of the work.
curl -sS -b ann.cookies --limit-rate 10k -o held.csv "$long" &
ann=$!
eventually test -s held.csv
refusals=$(time_for 100 "$long" 429)
downloads=$(time_for 40 "$short" 200)
[ "$refusals" -lt "$downloads" ] || fail "100 refusals took $refusals ms, and 40 downloads $downloads"
