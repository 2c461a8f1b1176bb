#!/bin/sh
# Undoes JOGS corrections in a row, then a revert of FRAMES frames, and then JOGS corrections, each as
# soon as it's made.
set -eu
jogs=${JOGS:-2000}
frames=${FRAMES:-1000}

awk -v frames="$frames" 'BEGIN {
  for (i = 0; i < frames; i++) print "add f" i " x=0:0..1000000\nadd slip x=0:0..1\nundo"
  print "commit"
}' | "$PROGRAM" cell session ann > /dev/null 2>&1
[ "$("$PROGRAM" cell show | grep -c '^f[0-9]')" = "$frames" ]
[ "$("$PROGRAM" cell show | grep -c slip)" = 0 ]

awk -v jogs="$jogs" 'BEGIN {
  for (i = 0; i < jogs; i++) print "jog f0 x=1"
  for (i = 0; i < jogs; i++) print "undo"
  print "commit"
}' | "$PROGRAM" cell session bob > answers
[ "$(tail -n 3 answers | head -n 1)" = "line 1 is undone" ]
[ "$("$PROGRAM" cell history f0 | grep -c ' undo jog ')" = "$jogs" ]
[ "$("$PROGRAM" cell compare 1 2)" = "no offset differs" ]

awk -v frames="$frames" 'BEGIN {
  for (i = 0; i < frames; i++) print "jog f" i " x=0.5"
  print "commit"
}' | "$PROGRAM" cell session bob > /dev/null
printf 'revert 3\nundo\ncommit\n' | "$PROGRAM" cell session cy > answers

# Each frame is answered, in the order of `show`, and is where the jogs left it.
"$PROGRAM" cell show | awk 'NR > 1 { print $1, "x=" $2 }' > shown
sed '1,/is undone/d' answers | awk '$2 ~ /^x=/ { print $1, $2 }' | cmp - shown
[ "$("$PROGRAM" cell compare 3 4)" = "no offset differs" ]

awk -v jogs="$jogs" 'BEGIN {
  for (i = 1; i <= jogs; i++) print "jog f1 x=" i "\nundo"
  print "commit"
}' | "$PROGRAM" cell session dee > /dev/null

# Each undo is listed with its own jog.
awk -v jogs="$jogs" 'BEGIN {
  for (i = 1; i <= jogs; i++) print "jog x=" i ".000\nundo jog x=" i ".000"
}' > expected
"$PROGRAM" cell history f1 | sed '1,/^session 5 /d; $d' | cut -d ' ' -f 4- | cmp - expected
