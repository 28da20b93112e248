#!/bin/sh
# Plays the built program, $PROGRAM, over several nights, and compares all that it prints with
# nights.txt.
set -e
. "$(dirname "$0")/helpers.sh"
expected="$(dirname "$0")/nights.txt"

# Like `type_lines`, under a heading that shows the arguments.
sit() {
  lines=$1
  shift
  echo === eleven-dogs "$@"
  type_lines "$lines" "$@"
}

{
  sit "go to the High Street;give Pickle a biscuit;save Anna;go to the green;go to the alley;
get to the green;open the gate;"
  sit "steps;go to the garden;take the ball;again;notes;dogs;save;whistle;quit;" anna
  sit "go to the High Street;save anna;save ../anna;save my game;quit;pat Major;q;;exit;"
  sit "get to the garden;deliver the letter;give Duchess a biscuit;take the ball;go to the green;
shut the garden gate;go to the High Street;wait until 8:20;go to the butcher's;take the sausage;
go to the alley;open the yard gate;give Tiny a biscuit;shut the yard gate;go to the green;
wait until 8:40;go to Mill Lane;go to the farmyard;open the paddock gate;go to the towpath;
throw the ball;go to the churchyard;go to the church;deliver the sausage;" ANNA
  sit "look;" anna
  rm anna.save
  sit "wait;quit;save;go to the High Street;save take-2;save norris;pat Major;quit;"
  sit "wait;;quit;look;;quit;quit;"
  echo 'Dear Miss Pym,' > anna.save
  sit "go to the High Street;give Pickle a biscuit;go to the green;wait until 8:41;save anna;quit;
save bob;whistle;get to the green with Rocket about by 8:20;get to the green without Rocket gone;
get to the green without Rocket about;quit;"
} > printed
diff "$expected" printed

# On that last night, the name "anna" was taken, so the game was kept as "bob".
echo 'Dear Miss Pym,' | cmp - anna.save
"$PROGRAM" bob < /dev/null | grep -qF '[Morning 2, 8:40, the green, 2 biscuits]'
