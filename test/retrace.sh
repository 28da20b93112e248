#!/bin/sh
# Retraces mornings with the built program, $PROGRAM, and compares all that it prints after its
# opening with retrace.txt.
set -e
. "$(dirname "$0")/helpers.sh"
expected="$(dirname "$0")/retrace.txt"

{
  play "retrace;go to the High Street;whistle;retrace;"
  play "go to the High Street;give Pickle a biscuit;go to the green;go to the alley;retrace;steps;
open the garden gate;"
  play "go to the High Street;give Pickle a biscuit;wait 4;take the ball;go to the green;
open the garden gate;go to the alley;retrace;steps;"
  play "go to the High Street;give Pickle a biscuit;go to the green;go to the alley;wait 3;
retrace;"
  play "go to the High Street;give Pickle a biscuit;go to the green;go to the alley;
go to the High Street;retrace;steps;whistle;retrace;"
  play "go to the High Street;give Pickle a biscuit;go to the green;go to the alley;
get to the green;open the garden gate;go to the garden;take the ball;retrace;go to the green;
again;"
  play "go to the High Street;pat Major;go to the green;retrace;give Pickle a biscuit;
go to the green;go to the alley;retrace;steps;"
  play "wait 70;retrace;steps;"
  play "go to the street;wait 15;go to the green;wait 5;retrace;again;steps;"
  play "go to the High Street;give Pickle a biscuit;go to the green;whistle;get to the green;
whistle;go to the High Street;wait until 8:18;go to the green;wait 3;retrace;again;"
} > printed
diff "$expected" printed
