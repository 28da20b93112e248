#!/bin/sh
# Plays the built program, $PROGRAM, over several nights, and compares all that it prints with
# nights.txt.
set -e
expected="$(dirname "$0")/nights.txt"

# Takes the lines to type, separated by semicolons, and then the program's arguments.
sit() {
  lines=$1
  shift
  echo === eleven-dogs "$@"
  echo "$lines" | tr -d '\n' | tr ';' '\n' | "$PROGRAM" "$@"
}

refuses() {
  code=0
  echo look | "$PROGRAM" "$1" > out 2> errors || code=$?
  test $code = 2
  test ! -s out
  grep -q "$2" errors
}

{
  sit "go to the High Street;give Pickle a biscuit;save Anna;go to the green;go to the alley;
get to the green;open the gate;"
  sit "steps;go to the garden;take the ball;again;notes;dogs;save;whistle;quit;" anna
  sit "go to the High Street;save anna;save ../anna;save my game;quit;pat Major;q;;exit;"
  sit "get to the garden;deliver the letter;give Duchess a biscuit;take the ball;go to the green;
shut the garden gate;go to the High Street;wait until 8:20;go to the butcher's;take the sausage;
go to the alley;open the yard gate;give Tiny a biscuit;shut the yard gate;go to the green;
wait until 8:40;go to Mill Lane;go to the farmyard;open the paddock gate;go to the towpath;
throw the ball;go to the churchyard;go to the church;deliver the sausage;" ANNA
  sit "look;" anna
  rm anna.save
  sit "wait;quit;save;go to the High Street;save take-2;save norris;pat Major;quit;"
  sit "wait;;quit;look;;quit;quit;"
} > printed
diff "$expected" printed

refuses anna missing
echo 'Dear Miss Pym,' > anna.save
refuses anna damaged
echo 'Dear Miss Pym,' | cmp - anna.save
mkfifo pipe.save
refuses pipe damaged

# A copy keeps its game until it's killed, and has saved each step that it has shown.
mkfifo keys
"$PROGRAM" norris < keys > shown &
keeper=$!
exec 3> keys
echo whistle >&3
for _ in $(seq 300); do
  if grep -q 'Morning 2' shown; then break; fi
  sleep 0.1
done
refuses norris 'in use'
kill -9 $keeper
"$PROGRAM" norris < /dev/null > out
grep -q 'Morning 2, 8:00' out

# Starts the game "carol", runs a command once it's saved, and then types these lines.
meddle() {
  rm -rf carol.save
  : > shown
  {
    printf 'wait\nsave carol\n'
    for _ in $(seq 300); do
      if grep -q 'Saved as' shown; then break; fi
      sleep 0.1
    done
    sh -c "$1"
    echo "$2" | tr ';' '\n'
  } | "$PROGRAM" > shown
}

# A missing file is made again, and whatever takes its place is left alone.
for last in quit look; do
  meddle 'rm carol.save' $last
  "$PROGRAM" carol < /dev/null | grep -q 'Morning 1, 8:01'
done
cp norris.save kept
for thing in 'cp norris.save' 'ln -s norris.save' mkdir mkfifo; do
  meddle "rm carol.save; $thing carol.save" 'wait;save;quit'
  test "$(grep -c "couldn't be saved" shown)" = 3
  grep -q 'already a game called "carol"' shown
  grep -q "This game isn't saved" shown
  cmp kept norris.save
  test ! -f carol.save || cmp kept carol.save
done

# Very many mornings add only a few digits to the file.
many() { awk -v n="$1" 'BEGIN { for (i = 0; i < n; i++) print "whistle" }'; }
{ many 1; echo save short; } | "$PROGRAM" > out
{ many 50000; echo save long; } | "$PROGRAM" > out
test "$(wc -c < long.save)" -le $(($(wc -c < short.save) + 4))
many 1 | "$PROGRAM" long | grep -q 'Morning 50002'
