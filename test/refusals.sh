#!/bin/sh
# The built program won't start with a game that's missing, or with a file that isn't a game.
set -e
. "$(dirname "$0")/helpers.sh"

type_lines "save norris;" > out
refuses anna missing
echo 'Dear Miss Pym,' > anna.save
refuses anna damaged
echo 'Dear Miss Pym,' | cmp - anna.save
mkfifo pipe.save
refuses pipe damaged
