# What the scripts in this folder share. Each of them runs the built program, $PROGRAM, in an empty
# folder.

# Takes the lines to type, separated by semicolons, and then the program's arguments.
type_lines() {
  lines=$1
  shift
  echo "$lines" | tr -d '\n' | tr ';' '\n' | "$PROGRAM" "$@"
}

# Types these lines into a new game, and prints all that follows its opening.
play() {
  echo ===
  type_lines "$1" > out
  sed '1,/^\[Morning/d' out
}

# Checks that the game with this name won't start, and that the message has these words.
refuses() {
  code=0
  echo look | "$PROGRAM" "$1" > out 2> errors || code=$?
  test $code = 2
  test ! -s out
  grep -q "$2" errors
}

# Waits for up to 30 seconds, until a running copy has printed these words to the file "shown".
wait_until_shown() {
  for _ in $(seq 300); do
    if grep -q "$1" shown; then break; fi
    sleep 0.1
  done
}
