#!/bin/sh
set -e
# One member's downloads mustn't hold up another member. Computing takes no time in a simulation, so
# this needs the built server. Each check compares two amounts of work, and has no time limit that a
# slow machine could miss.
. "$(dirname "$0")/lib/common.sh"

# Adds a pipeline of Ann's with this many steps and 20 stages, and prints its sheet's address.
add_sheet() {
  stages=$(for i in $(seq 20); do
    printf '{"name":"%d","service_rate":%d,"capacity":1000000000,' "$i" $((1000000 - i * 20000))
    printf '"high_watermark":9000000,"low_watermark":5000000}\n'
  done | paste -sd , -)
  scenario="{\"steps\":$1,\"arrivals\":{\"rate\":1000000},\"stages\":[$stages]}"
  run=$(call ann /pipelines "{\"name\":\"p\",\"scenario\":$scenario}" | baseline_in)
  echo "$URL$run/sheet.csv"
}

# time_for COUNT ADDRESS STATUS prints how many milliseconds Ann's requests take, one after another.
time_for() {
  as ann -o /dev/null -w '%{http_code} %{time_total}\n' "$2?[1-$1]" >times
  [ "$(grep -c "^$3 " times)" -eq "$1" ] || fail "some requests didn't get $3"
  awk '{ total += $2 } END { printf "%d", total * 1000 }' times
}

start_server
sign_up ann
sign_up bo

short=$(add_sheet 5000)
long=$(add_sheet 1000000)

# Ann keeps 50 downloads going, which is one for each run of a full pipeline, and they all succeed.
# If Bo had to wait for those ahead of him, hundreds of hers would end during his 20 requests.
# This calls curl itself, and not `as`, so that $! is curl's own process.
curl --no-progress-meter --parallel --parallel-immediate --parallel-max 50 -b ann.cookies \
  -o /dev/null -w '%{stderr}%{http_code}\n' "$short?[1-5000]" 2>statuses &
client=$!
has_ended() { [ "$(wc -l <statuses)" -ge "$1" ]; }
eventually has_ended 50
before=$(wc -l <statuses)
as bo --fail -H 'connection: close' -o /dev/null "$URL/pipelines?[1-20]"
ended=$(($(wc -l <statuses) - before))
kill $client
[ $ended -lt 200 ] || fail "Bo's 20 requests took as long as $ended of Ann's downloads"
if grep -v 200 statuses; then fail "some of Ann's downloads failed"; fi

# A download that's refused does none of the work.
curl -sS -b ann.cookies --limit-rate 10k -o held.csv "$long" &
client=$!
eventually test -s held.csv
refusals=$(time_for 100 "$long" 429)
downloads=$(time_for 40 "$short" 200)
[ "$refusals" -lt "$downloads" ] || fail "100 refusals took $refusals ms, and 40 downloads $downloads"
