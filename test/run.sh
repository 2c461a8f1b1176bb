#!/bin/sh
# Runs the built program, $PROGRAM, with real files, locks and signals. It starts in an empty folder.
set -eu

fail() { echo "$*"; exit 1; }

expect_vise_x() {
  found=$("$PROGRAM" cell show | awk '$1 == "vise" { print $2 }')
  [ "$found" = "$1" ] || fail "expected the vise at x=$1, but it's at '$found'"
}

printf 'add vise x=500:495..505\ncommit\n' | "$PROGRAM" cell session ann > /dev/null
expect_vise_x 500.000

# A session stays open for as long as the pipe does.
mkfifo typing
"$PROGRAM" cell session bob < typing > answers &
session=$!
exec 3> typing
echo 'jog vise x=2' >&3
tries=0
until grep -q 'x=502.000' answers; do
  tries=$((tries + 1))
  [ "$tries" -lt 600 ] || fail "the correction wasn't answered"
  sleep 0.1
done

expect_vise_x 500.000
if echo commit | "$PROGRAM" cell session cy 2> refusal; then fail "two sessions were open"; fi
grep -q 'another session is open' refusal

kill -9 "$session"
wait "$session" 2> /dev/null || true
exec 3>&-
expect_vise_x 500.000
"$PROGRAM" cell history vise | grep 'session 2 by bob, unfinished' > /dev/null

# Eight technicians start at once. The vise moves by exactly the sessions that say they committed.
for n in 1 2 3 4 5 6 7 8; do
  printf 'jog vise x=0.25\njog vise x=-0.249\ncommit\n' | "$PROGRAM" cell session "t$n" > "racer$n" 2>&1 &
done
wait
commits=$(cat racer? | grep -c 'is committed')
refusals=$(cat racer? | grep -c 'another session is open' || true)
[ $((commits + refusals)) = 8 ] || fail "a session ended in some other way: $(cat racer?)"
expect_vise_x "500.00$commits"
