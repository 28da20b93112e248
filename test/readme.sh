#!/bin/sh
# Runs the example in README.md with the built program, $PROGRAM, and compares what it prints.
set -e

# Prints the indented lines from the first of these patterns to the second.
block() {
  sed -n "/$1/,/$2/p" "$(dirname "$0")/../README.md" | sed -n 's/^    //p'
}

block '^## An example' '^`tail`' | sed 's|tmp/main|"$PROGRAM"|' > example.sh
block '^`tail`' '^## ' > expected
test -s expected
sh example.sh | grep . | diff expected -
