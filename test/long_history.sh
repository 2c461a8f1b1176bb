#!/bin/sh
# Runs each command on a journal of 100 frames and JOGS corrections, which is a multiple of 1,000.
set -eu
jogs=${JOGS:-5000}

awk -v jogs="$jogs" 'BEGIN {
  for (i = 0; i < 100; i++) print "add f" i " x=0:0..1000000"
  for (i = 0; i < jogs; i++) print "jog f" (i % 100) " x=0.1"
  print "commit"
}' | "$PROGRAM" cell session ann > /dev/null
printf 'jog f7 x=0.001\ncommit\n' | "$PROGRAM" cell session bob > /dev/null

# The sums are exact, however many tenths went into them.
[ "$("$PROGRAM" cell show | grep -c " $((jogs / 1000)).000 ")" = 99 ]
[ "$("$PROGRAM" cell history f7 | grep -c ' jog ')" = $((jogs / 100 + 1)) ]
[ "$("$PROGRAM" cell compare 1 2 | awk '$2 == "change" { print $1, $3 }')" = "f7 0.001" ]
