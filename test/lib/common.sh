# What the scripts in test/ share. `stet test --scripts` starts each in an empty folder, with the
# built server's path in PROGRAM, and a free port and its address in PORT and URL.

test_folder=$(dirname "$0")

fail() {
  echo "$(basename "$0"): $1" >&2
  grep -v ' audit: ' server.log | tail -n 20 >&2
  exit 1
}

# Runs a command until it succeeds, for up to two minutes.
eventually() {
  deadline=$(($(date +%s) + 120))
  until "$@"; do
    [ "$(date +%s)" -lt $deadline ] || fail "gave up on: $*"
    sleep 0.1
  done
}

# A script that has a client in the background keeps its process id in `client`.
server= client=
trap 'kill -KILL $server $client 2>/dev/null || true' EXIT

# start_server [NAME=VALUE...] starts the server with those settings, and waits until it answers.
start_server() {
  env DATA=data "$@" "$PROGRAM" >>server.log 2>&1 &
  server=$!
  eventually curl -sf -o /dev/null "$URL/healthz"
}

kill_server() {
  kill -KILL $server
  wait $server || true
}

# start_on_old_data NAME starts the server on a copy of old_data/NAME's data, signs Ann in, and sets
# `old` to that folder. Each folder there has an earlier version's data, and replies that it gave.
# Don't make them again with a later version.
start_on_old_data() {
  old=$test_folder/old_data/$1
  tar -xzf "$old/data.tar.gz" --no-same-owner
  start_server
  log_in ann
}

# as MEMBER CURL-ARGUMENTS... runs curl with the member's cookies.
as() {
  cookies=$1.cookies
  shift
  curl --no-progress-meter -b "$cookies" "$@"
}

# call MEMBER PATH [JSON] prints the reply to a GET, or to a POST of the JSON. It has to succeed.
call() { as "$1" --fail ${3:+--json "$3"} "$URL$2"; }

sign_up() { start_session "$1" /join; }
log_in() { start_session "$1" /login; }

start_session() {
  as "$1" --fail -c "$1.cookies" -o /dev/null "$URL$2" \
    --json "{\"name\":\"$1\",\"password\":\"a long password\"}"
}

# has MEMBER PATH TEXT [COUNT]: whether the reply has the text, at least that many times.
has() { [ "$(call "$1" "$2" | grep -oF "$3" | wc -l)" -ge "${4:-1}" ]; }

# has_finished MEMBER PATH [COUNT]: whether the run, or that many of the pipeline's, have finished.
has_finished() { has "$1" "$2" '"status":"finished"' "$3"; }

# These read a reply, and print its own id, or the path of a new pipeline's baseline.
id_in() { cut -d '"' -f 4; }
baseline_in() { sed -E 's|^\{"id":"([^"]*)".*"id":"([^"]*)".*|/pipelines/\1/runs/\2|'; }

# check_sheet RUN-PATH SHA256 fails unless the spreadsheet of Ann's run has that digest.
check_sheet() {
  call ann "$1/sheet.csv" | sha256sum | grep -q "$2" || fail "$1 has another spreadsheet"
}
