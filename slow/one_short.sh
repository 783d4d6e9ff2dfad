#!/bin/sh
# Runs the checks of long tapes on a built program, as in `slow/one_short.sh tmp/main`, and also reads
# a full tape on which every group is one short. It needs 2.6 GB of temporary files.
set -eu

PROGRAM=$(realpath "${1:-$PROGRAM}")
export PROGRAM
checks=$(realpath "$(dirname "$0")/../test/long_tapes.sh")
folder=$(mktemp -d)
trap 'rm -r "$folder"' EXIT
cd "$folder"
sh "$checks" one_short
