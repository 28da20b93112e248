#!/bin/sh
# Types questions, puzzling lines and steps that can't be done into the built program, $PROGRAM, and
# compares all that it prints after its opening with replies.txt.
set -e
. "$(dirname "$0")/helpers.sh"
expected="$(dirname "$0")/replies.txt"

{
  play "help;notes;dogs;map;steps;again;?;...;please;quit;"
  play "dance;go;wait 0;wait until 8:00;open the gate;pat the dog;pat Tiny;
get to the church and the green;get four biscuits;get the yard gate;retrace my steps;
get the ball from the lawn;quit;"
  play "go to the High Street;give Pickle a biscuit;go to the green;go to the church;
go to the garden;pat Bishop;throw the ball;open the gate;go to the garden;take the lavender;
give Miss Pym a biscuit;give the letter to Duchess;give Duchess a biscuit;take the ball;
give Duchess the ball;throw the ball;deliver the ball;"
} > printed
diff "$expected" printed
