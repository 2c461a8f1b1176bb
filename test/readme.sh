#!/bin/sh
# Runs the example in README.md, which has to print just what it shows.
set -eu
mkdir out
ln -s "$PROGRAM" out/offsets

# A command starts with a prompt, and takes the lines up to END if it asks for them.
awk '
  /^```/ { in_example = ($0 == "```console"); next }
  !in_example { next }
  in_input { print > "commands"; in_input = ($0 != "END"); next }
  /^\$ / { print substr($0, 3) > "commands"; in_input = /<<END$/; next }
  { print > "shown" }
' "$(dirname "$0")/../README.md"

sh -e commands > printed 2>&1
diff shown printed
