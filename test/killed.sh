#!/bin/sh
# A copy keeps its game until it's killed, and has saved each step that it has shown.
set -e
. "$(dirname "$0")/helpers.sh"

type_lines "wait;save norris;" > out
mkfifo keys
"$PROGRAM" norris < keys > shown &
keeper=$!
exec 3> keys
echo whistle >&3
wait_until_shown 'Morning 2'
refuses norris 'in use'
kill -9 $keeper
"$PROGRAM" norris < /dev/null > out
grep -q 'Morning 2, 8:00' out
