#!/bin/sh
# Plays the built program, $PROGRAM, and wins.
set -e

tr ',' '\n' <<'MOVES' | "$PROGRAM" > out
street, feed Pickle, green, open gate, garden, post letter, feed Duchess, take ball, green
shut gate, street, wait until 8:20, butcher's, take sausage, alley, open gate, feed Tiny
shut gate, green, wait until 8:40, lane, farm, open gate, towpath, throw ball, churchyard
church, give Vesper the sausage
MOVES
grep -q 'Delivered, on morning 1' out
