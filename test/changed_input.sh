#!/bin/sh
# A session's input file is changed under it.
set -eu

printf 'add a x=0:0..9999\nadd b x=0:0..9999\ncommit\n' | "$PROGRAM" cell session ann > /dev/null 2>&1
{ yes 'jog a x=1' | head -n 2000; echo commit; } > lines
{ yes 'jog b x=1' | head -n 2000; echo commit; } > next

# The answers don't fit in the pipe, so the session can't get to its commit before the copy.
{ code=0; "$PROGRAM" cell session bob < lines 2> errors || code=$?; echo "$code" > code; } |
  { read -r _; cp next lines; cat > /dev/null; }

found="$(cat code) $("$PROGRAM" cell show | awk 'NR > 1 { printf "%s=%s ", $1, $2 }')"
[ "$found" = "3 a=0.000 b=0.000 " ] || { echo "two calibrations gave $found"; exit 1; }
grep -q 'the input changed during the session' errors

# With so long a name, a few answers fill the pipe.
name=$(awk 'BEGIN { while (i++ < 20000) printf "n" }')
printf 'add %s x=0:0..9999\ncommit\n' "$name" | "$PROGRAM" cell session ann > /dev/null
calibration() { echo '# probe run'; yes "jog $name x=$1" | head -n 60; echo commit; }
position() { "$PROGRAM" cell show "$name" | awk 'NR == 2 { print int($2) }'; }

run_session() {
  case $1 in
    whole) "$PROGRAM" cell session bob < lines ;;
    partly_read) { read -r _; "$PROGRAM" cell session bob; } < lines ;;
    writable) "$PROGRAM" cell session bob 0<> lines ;;
    pipe) cat first | "$PROGRAM" cell session bob ;;
  esac
}

# Runs a session, makes a change while it's under way, and checks its exit code and how far it moved.
check() {
  way=$1 change=$2 expected=$3
  calibration 1 > first
  calibration 2 > next
  cp first lines
  touch -t 202001010000 first next lines
  from=$(position)
  { code=0; run_session "$way" 2> errors || code=$?; echo "$code" > code; } |
    { read -r _; read -r _; eval "$change"; cat > /dev/null; }

  found="$(cat code) $(($(position) - from))"
  [ "$found" = "$expected" ] || { echo "$way, $change: expected $expected, but found $found"; exit 1; }
  [ "$found" != "3 0" ] || grep -q 'the input changed during the session' errors
}

for way in whole partly_read writable; do
  for change in 'cp next lines' 'echo cancel >> lines' ': > lines' 'echo cancel > lines'; do
    check "$way" "$change" "3 0"
  done

  for change in 'true' 'mv next lines' 'mv lines old; mv next lines' 'rm lines'; do
    check "$way" "$change" "0 60"
  done
done

check pipe 'cp next lines' "0 60"

# Neither the size nor the time shows these. The second is put back after some of it has been read.
check whole 'cp -p next lines' "3 0"
check whole 'cp -p next lines; head -n 20 > /dev/null; cp -p first lines' "3 0"

# A session that can't begin leaves its input for the next try.
calibration 1 > lines
from=$(position)
{ "$PROGRAM" lines/cell session bob 2> /dev/null || "$PROGRAM" cell session bob; } < lines > /dev/null
[ "$(position)" = $((from + 60)) ]
