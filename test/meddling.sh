#!/bin/sh
# Removes or replaces a game's file while the built program is playing it.
set -e
. "$(dirname "$0")/helpers.sh"

# Starts the game "carol", runs a command once it's saved, and then types these lines.
meddle() {
  rm -rf carol.save
  : > shown
  {
    printf 'wait\nsave carol\n'
    wait_until_shown 'Saved as'
    sh -c "$1"
    echo "$2" | tr ';' '\n'
  } | "$PROGRAM" > shown
}

# A missing file is made again, and whatever takes its place is left alone.
for last in quit look; do
  meddle 'rm carol.save' $last
  "$PROGRAM" carol < /dev/null | grep -q 'Morning 1, 8:01'
done
type_lines "whistle;save norris;" > out
cp norris.save kept
for thing in 'cp norris.save' 'ln -s norris.save' mkdir mkfifo; do
  meddle "rm carol.save; $thing carol.save" 'wait;save;quit'
  test "$(grep -c "couldn't be saved" shown)" = 3
  grep -q 'already a game called "carol"' shown
  grep -q "This game isn't saved" shown
  cmp kept norris.save
  test ! -f carol.save || cmp kept carol.save
done
