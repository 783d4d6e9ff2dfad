#!/bin/bash
# Times a built program on three hour-long tapes, as in `slow/load.sh tmp/main`. It prints the median
# time and the peak memory of each command, and needs GNU time and 1.5 GB of temporary files.
set -eu

program=$(realpath "${1:-$PROGRAM}")
patterns=$(realpath "$(dirname "$0")/../test/patterns.awk")
folder=$(mktemp -d)
trap 'rm -r "$folder"' EXIT
cd "$folder"

# Runs the program this many times, with the rest of the arguments. The last of those is the output.
measure() {
  local runs=$1 output=${*: -1}
  shift
  for _ in $(seq "$runs"); do
    rm -f "$output"
    start=${EPOCHREALTIME/./}
    env time -q -o usage -f %M "$program" "$@" 2> report || [ $? = 1 ]
    echo "$(((${EPOCHREALTIME/./} - start) / 1000)) ms $(cat usage) KB"
  done | sort -n | sed -n "$((runs / 2 + 1))s/\$/  $*/p"
}

awk -v count=12722 -f "$patterns" > saved
measure 5 record saved -o clean.wav
measure 5 age clean.wav --years 20 -o 20.wav
measure 5 age clean.wav --years 45 --dropouts 10 -o 45.wav
for tape in clean 20 45; do measure 21 read $tape.wav -o $tape.txt; done
cmp saved clean.txt
cmp saved 20.txt
tail -n 1 report
rm 45.wav
measure 5 refresh 20.wav --spares 0 -o fresh.wav
cmp clean.wav fresh.wav
