#!/bin/sh
# Plays the built program, $PROGRAM, as a player might, and then as nobody would.
set -e
walkthrough="$(dirname "$0")/walkthrough.txt"

# Every dog corners him, a splice goes wrong, and the next one gets the sausage to the church.
"$PROGRAM" < "$walkthrough" > out
diff "$(dirname "$0")/walkthrough_printed.txt" out
tr '\n' ' ' < out > prose
grep -q 'same as ever, and....  Pepper looks at the sausage' prose
grep -q 'So here I am, at the church by 9:00 with the sausage' prose
grep -q 'Delivered, on morning 16 ... All eleven dogs have cornered him' prose
awk 'length > 78 { print "too wide: " $0; exit 1 }' out

# Winning ends the program, whatever is typed next.
{ cat "$walkthrough"; echo look; } | "$PROGRAM" > more
cmp out more

# With that memory, a very long request, a very long word and very many mornings.
{
  grep -v 'give Vesper' "$walkthrough"
  echo whistle
  awk 'BEGIN { printf "get to the lane"; for (i = 0; i < 50000; i++) printf " with the ball"; print "" }'
  awk 'BEGIN { for (i = 0; i < 1000000; i++) printf "x"; print "" }'
  awk 'BEGIN { for (i = 0; i < 50000; i++) print "whistle" }'
  echo 'get to the church by nine with the sausage'
} | "$PROGRAM" | tail -2 > out
grep -q 'Morning 50017, 8:57, the church' out
