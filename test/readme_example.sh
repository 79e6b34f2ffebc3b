#!/bin/sh
set -e
# Runs README.md's example, which has to print what README.md says that it does.
. "$(dirname "$0")/lib/common.sh"

# block LANGUAGE prints what's inside README.md's fence for that language.
block() { sed -n "/^\`\`\`$1\$/,/^\`\`\`\$/p" "$test_folder/../README.md" | sed '1d; $d'; }

# The server is already built, and has to use this script's own port and folder.
stet() { mkdir tmp && ln -s "$PROGRAM" tmp/main && ln -s tmp/server.log server.log; }
export TMPDIR="$PWD"
block sh | sed "s|http://127.0.0.1:8080|$URL|" >example.sh
. ./example.sh >printed

block text | cmp - printed || fail "the example printed $(cat printed)"
[ "$(wc -l <tmp/faster.csv)" -eq 601 ] || fail "the spreadsheet doesn't have a row for each step"
