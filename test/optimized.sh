#!/bin/sh
# Builds the program as a user would, and runs the checks of long tapes on that. $PROGRAM is a
# development build, which runs vector code a lane at a time: it says nothing of the real program's
# speed, and never tries the real instructions. This runs in an empty folder.
set -e
set -u

here=$(cd "$(dirname "$0")" && pwd)
PROGRAM=$PWD/cassette
export PROGRAM
(cd "$here/.." && stet build -o "$PROGRAM")

sh "$here/same_answers.sh"
sh "$here/long_tapes.sh"
