#!/bin/sh
# A session's input file is changed under it.
set -eu

printf 'add a x=0:0..9999\nadd b x=0:0..9999\ncommit\n' | "$PROGRAM" cell session ann > /dev/null 2>&1
{ yes 'jog a x=1' | head -n 2000; echo commit; } > lines
{ yes 'jog b x=1' | head -n 2000; echo commit; } > next

# The answers don't fit in the pipe, so the session can't get to its commit before the copy.
{ code=0; "$PROGRAM" cell session bob < lines 2> errors || code=$?; echo "$code" > code; } |
  { read -r _; cp next lines; cat > /dev/null; }

found="$(cat code) $("$PROGRAM" cell show | awk 'NR > 1 { printf "%s=%s ", $1, $2 }')"
[ "$found" = "3 a=0.000 b=0.000 " ] || { echo "two calibrations gave $found"; exit 1; }
grep -q 'the input changed during the session' errors
