#!/bin/sh
# A session's exit code says whether it committed, wherever its output is lost.
set -eu
[ -w /dev/full ] || { echo "there's no /dev/full" > "$SKIP_FILE"; exit 0; }

# Checks the exit code in $code, and then where the vise is.
expect() {
  found="$code $("$PROGRAM" cell show | awk '$1 == "vise" { print $2 }')"
  [ "$found" = "$2" ] || { echo "$1: expected '$2', but found '$found'"; exit 1; }
}

printf 'add vise x=0:0..9\ncommit\n' | "$PROGRAM" cell session ann > /dev/null
printf 'jog vise x=1\ncommit\n' > lines

code=0
"$PROGRAM" cell session bob < lines > /dev/full || code=$?
expect "a full disk" "3 0.000"

code=0
"$PROGRAM" cell session bob < lines > /dev/full 2>&1 || code=$?
expect "a full disk for errors too" "3 0.000"

code=0
"$PROGRAM" cell session bob < lines > /dev/null 2> /dev/full || code=$?
expect "a full disk for errors alone" "0 1.000"

# Nobody would know that the first jog was left out.
code=0
printf 'jog vise x=99\njog vise x=1\ncommit anyway\n' |
  "$PROGRAM" cell session bob > /dev/null 2> /dev/full || code=$?
expect "a full disk for a rejection" "3 1.000"

# The reader of both streams goes away after the jog's answer, so only the last line is lost.
mkfifo typing answers
"$PROGRAM" cell session bob < typing > answers 2>&1 &
session=$!
exec 3> typing
echo 'jog vise x=1' >&3
head -n 2 answers > /dev/null
echo commit >&3
exec 3>&-
code=0
wait "$session" || code=$?
expect "a pipe that closes before the commit" "0 2.000"
