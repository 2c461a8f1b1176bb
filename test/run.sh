#!/bin/sh
# Runs the built program, $PROGRAM, with real files, locks and signals. It starts in an empty folder.
set -eu

fail() { echo "$*"; exit 1; }

expect_vise_x() {
  found=$("$PROGRAM" cell show | awk '$1 == "vise" { print $2 }')
  [ "$found" = "$1" ] || fail "expected the vise at x=$1, but it's at '$found'"
}

printf 'add vise x=500:495..505\ncommit\n' | "$PROGRAM" cell session ann > /dev/null
expect_vise_x 500.000

# A session stays open for as long as the pipe does.
mkfifo typing
"$PROGRAM" cell session bob < typing > answers &
session=$!
exec 3> typing
echo 'jog vise x=2' >&3
tries=0
until grep -q 'x=502.000' answers; do
  tries=$((tries + 1))
  [ "$tries" -lt 600 ] || fail "the correction wasn't answered"
  sleep 0.1
done

expect_vise_x 500.000
if echo commit | "$PROGRAM" cell session cy 2> refusal; then fail "two sessions were open"; fi
grep -q 'another session is open' refusal

kill -9 "$session"
wait "$session" 2> /dev/null || true
exec 3>&-
expect_vise_x 500.000
"$PROGRAM" cell history vise | grep 'session 2 by bob, unfinished' > /dev/null

# Eight technicians start at once. The vise moves by exactly the sessions that say they committed.
for n in 1 2 3 4 5 6 7 8; do
  printf 'jog vise x=0.25\njog vise x=-0.249\ncommit\n' | "$PROGRAM" cell session "t$n" > "racer$n" 2>&1 &
done
wait
commits=$(cat racer? | grep -c 'is committed')
refusals=$(cat racer? | grep -c 'another session is open' || true)
[ $((commits + refusals)) = 8 ] || fail "a session ended in some other way: $(cat racer?)"
expect_vise_x "500.00$commits"

# However far behind a commit a correction is, in a pipe or in a file, it's noticed.
awk 'BEGIN {
  print "jog vise x=1\ncommit"
  for (i = 0; i < 100000; i++) print "# checked"
  print "jog vise x=1"
}' > lines
for way in pipe file; do
  code=0
  case $way in
    pipe) cat lines | "$PROGRAM" cell session bob > /dev/null 2> refusal || code=$? ;;
    file) "$PROGRAM" cell session bob < lines > /dev/null 2> refusal || code=$? ;;
  esac
  [ "$code" = 1 ] || fail "a line after the commit in a $way gave exit code $code"
  grep -q 'line 100003 is rejected: nothing may follow the commit on line 2' refusal
  expect_vise_x "500.00$commits"
done
