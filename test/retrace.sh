#!/bin/sh
# Retraces mornings with the built program, $PROGRAM, and compares all that it prints after its
# opening with retrace.txt.
set -e
expected="$(dirname "$0")/retrace.txt"

# Takes the lines to type, separated by semicolons.
play() {
  echo ===
  echo "$1" | tr -d '\n' | tr ';' '\n' | "$PROGRAM" > out
  sed '1,/^\[Morning/d' out
}

{
  play "retrace;go to the High Street;whistle;retrace;"
  play "go to the High Street;give Pickle a biscuit;go to the green;go to the alley;retrace;steps;
open the garden gate;"
  play "go to the High Street;give Pickle a biscuit;wait 4;take the ball;go to the green;
open the garden gate;go to the alley;retrace;steps;"
  play "go to the High Street;give Pickle a biscuit;go to the green;go to the alley;wait 3;
retrace;"
  play "go to the High Street;give Pickle a biscuit;go to the green;go to the alley;
go to the High Street;retrace;steps;whistle;retrace;"
  play "go to the High Street;give Pickle a biscuit;go to the green;go to the alley;
get to the green;open the garden gate;go to the garden;take the ball;retrace;go to the green;
again;"
  play "go to the High Street;pat Major;go to the green;retrace;give Pickle a biscuit;
go to the green;go to the alley;retrace;steps;"
  play "wait 70;retrace;steps;"
  play "go to the street;wait 15;go to the green;wait 5;retrace;again;steps;"
  play "go to the High Street;give Pickle a biscuit;go to the green;whistle;get to the green;
whistle;go to the High Street;wait until 8:18;go to the green;wait 3;retrace;again;"
} > printed
diff "$expected" printed

# The longest morning that there can be, retraced very many times, adds only digits to the file.
many() { awk -v n="$1" 'BEGIN { print "wait 70"; for (i = 0; i < n; i++) print "retrace\nwait" }'; }
{ many 1; echo retrace; echo save short; } | "$PROGRAM" > out
{ many 5000; echo retrace; echo save long; } | "$PROGRAM" > out
test "$(wc -c < long.save)" -le $(($(wc -c < short.save) + 8))
printf 'whistle\nretrace\n' | "$PROGRAM" long | grep -q 'Morning 5003, 9:00, the post office'
