#!/bin/sh
# Reverts a long session REVERTS times, which is even, and then a session that moved FRAMES frames.
set -eu
reverts=${REVERTS:-2000}
frames=${FRAMES:-1000}

awk -v frames="$frames" 'BEGIN {
  for (i = 0; i < frames; i++) print "add f" i " x=0:0..1000000"
  print "commit"
}' | "$PROGRAM" cell session ann > /dev/null 2>&1
awk -v jogs="$reverts" 'BEGIN {
  for (i = 0; i < jogs; i++) print "jog f0 x=1"
  print "commit"
}' | "$PROGRAM" cell session bob > /dev/null
printf 'revert 2\ncommit\n' | "$PROGRAM" cell session cy > /dev/null
awk -v reverts="$reverts" 'BEGIN {
  for (i = 0; i < reverts; i += 2) print "revert 3\nrevert 2 f0"
  print "commit"
}' | "$PROGRAM" cell session dee > /dev/null

[ "$("$PROGRAM" cell history f0 | grep -c ' revert ')" = $((reverts + 1)) ]
[ "$("$PROGRAM" cell sessions | tail -n 2 | tr -d '\n')" = "  edited f0  reverted 2 3" ]

awk -v frames="$frames" 'BEGIN {
  for (i = 0; i < frames; i++) print "jog f" i " x=0.5"
  print "commit"
}' | "$PROGRAM" cell session bob > /dev/null
awk -v frames="$frames" 'BEGIN {
  printf "revert 5"
  for (i = 0; i < frames; i++) printf " f" i
  print "\ncommit"
}' | "$PROGRAM" cell session cy > answers

# Each frame is answered, in the order of `show`, and is back where it began.
"$PROGRAM" cell show | awk 'NR > 1 { print $1, "x=" $2 }' > shown
awk '$2 ~ /^x=/ { print $1, $2 }' answers | cmp - shown
[ "$("$PROGRAM" cell compare 1 6)" = "no offset differs" ]
