#!/bin/sh
# Tests the output and exit codes of the built program, $PROGRAM. It runs in an empty folder.
set -eu
examples=$(dirname "$0")/../examples

# Runs the program, saves what it prints in the files out and err, and checks its exit code.
expect_exit() {
  expected_code=$1
  shift
  code=0
  "$PROGRAM" "$@" > out 2> err || code=$?
  if [ "$code" != "$expected_code" ]; then
    echo "$*: expected exit code $expected_code, but got $code: $(cat out err)"
    exit 1
  fi
}

expect_text() {
  grep -qF -- "$2" "$1" || { echo "expected '$2' in $1, but got: $(cat "$1")"; exit 1; }
}

expect_exit 0 "$examples/line.json" "$examples/lemonade.json"
expect_text out 'Changed over from cola to lemonade.'

expect_exit 2 "$examples/line.json" missing
expect_text err 'no such file or folder'

expect_exit 1 "$examples/line.json" "$examples/lemonade.json" --fault capper=hang --patience 500ms
expect_text out "capper didn't confirm the new settings in time."

# The stretch's end depends on timing, but it always has the item that jammed.
expect_exit 3 "$examples/line.json" "$examples/lemonade.json" --fault capper=jam@12
grep -Eq '^Set aside items? 12\b.*going into capper' out

expect_exit 3 "$examples/line.json" "$examples/lemonade.json" --fault labeler=silence@5 --save stop
expect_text out "labeler didn't answer."

# Removing a link would leave the stop to serve again.
ln -s stop link
expect_exit 2 "$examples/line.json" "$examples/lemonade.json" --resume link
expect_text err "can't resume link: it can't be removed"

expect_exit 0 "$examples/line.json" "$examples/lemonade.json" --resume stop
expect_text out 'set aside earlier.'
[ ! -e stop ]

# A signal stops the line, and the stop is still reported and saved.
sed 's/"old_items": 30/"old_items": 3000/' "$examples/line.json" > long.json
rm err
"$PROGRAM" long.json "$examples/lemonade.json" --save stop > out 2> err &
worker=$!
until grep -qs Staging err; do kill -0 $worker; sleep 0.1; done
kill -TERM $worker
code=0
wait $worker || code=$?
[ "$code" = 143 ]
expect_text out 'Interrupted during the change from cola to lemonade.'
[ -s stop ]
