#!/bin/sh
# Names things and circumstances to the built program, $PROGRAM, and compares all that it prints
# after its opening with requests.txt.
set -e
. "$(dirname "$0")/helpers.sh"
expected="$(dirname "$0")/requests.txt"

{
  play "go to the High Street;give Pickle a biscuit;go to the green;open the gate;
go to the garden;give Duchess a biscuit;take the ball on the lawn;bag;again;
pick up the ball from the lawn;whistle;take the ball in the garden;"
  play "go to the High Street;give Pickle a biscuit;go to the green;open the gate;
go to the garden;give Duchess a biscuit;get the ball on the lawn;go to the green;whistle;
get the ball on the lawn;whistle;get to the garden with the ball on the lawn;
take the ball on the lawn to the green;"
  play "go to the High Street;wait until 8:20;take the sausage from the butcher's;
go to the butcher's;take the sausage at the butcher's;take the sausage on the counter;
go to the alley;whistle;take the sausage to the alley;"
  play "go to the High Street;give Pickle a biscuit;go to the green;wait until 8:41;whistle;
get to the green at 8:45 with Rocket about;get to the green with Rocket about;
get to the green with Rocket gone;get Rocket gone;"
  play "go to the High Street;give Pickle a biscuit;go to the green;open the gate;
go to the garden;give Duchess a biscuit;take the ball;go to the green;wait until 8:30;
throw the ball;whistle;get to the green with Rocket gone;get to the green with Rocket about;
whistle;get to the green with the ball and Rocket gone;"
  play "go to the High Street;give Pickle a biscuit;go to the green;go to the High Street;whistle;
get to 7:30;get to the farm with the ball;get to the green with three biscuits;
get to the green by 8:05;get the sausage at the butcher's;"
  play "wait until 8:59;go to the High Street;notes;get to the street;again;"
  play "go to the High Street;wait 18;go to the butcher's;take the sausage;whistle;
get to the butcher's;go to the alley;open the gate;give Tiny a biscuit;shut the gate;
go to the green;whistle;get to the green with the sausage;again;retrace;"
} > printed
diff "$expected" printed
