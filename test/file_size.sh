#!/bin/sh
# However long the built program is played, its saved game stays about the same size.
set -e

# Very many mornings add only a few digits to the file.
whistles() { awk -v n="$1" 'BEGIN { for (i = 0; i < n; i++) print "whistle" }'; }
{ whistles 1; echo save short; } | "$PROGRAM" > out
{ whistles 50000; echo save long; } | "$PROGRAM" > out
test "$(wc -c < long.save)" -le $(($(wc -c < short.save) + 4))
whistles 1 | "$PROGRAM" long | grep -q 'Morning 50002'

# The longest morning that there can be, retraced very many times, adds only digits to the file.
rm short.save long.save
retraces() {
  awk -v n="$1" 'BEGIN { print "wait 70"; for (i = 0; i < n; i++) print "retrace\nwait" }'
}
{ retraces 1; echo retrace; echo save short; } | "$PROGRAM" > out
{ retraces 5000; echo retrace; echo save long; } | "$PROGRAM" > out
test "$(wc -c < long.save)" -le $(($(wc -c < short.save) + 8))
printf 'whistle\nretrace\n' | "$PROGRAM" long | grep -q 'Morning 5003, 9:00, the post office'
