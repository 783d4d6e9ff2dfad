#!/bin/bash
# No command changes its input, however the input and the output are given. Every way of giving one
# is tried with every way of giving the other, on one file and then on two.
set -eu

beats=$(dirname "$0")/../examples/beats.txt
"$PROGRAM" record "$beats" -o tape

inputs=('in' './in' 'in.hard' 'in.soft' '- < in' '- < in.soft' '- <> in' '/dev/stdin < in'
  '/dev/fd/3 3< in')
outputs=('-o OUT' '-o OUT.hard' '-o OUT.soft' '-o - >> OUT' '-o - 1<> OUT' '-o /dev/stdout >> OUT'
  '-o /dev/fd/4 4>> OUT')

failures=0
fail() {
  echo "$*"
  failures=$((failures + 1))
}

# Runs the command line $2, where `in` is a copy of $1 and `out` is empty. It sets `code`.
run() {
  rm -f in in.* out out.*
  cp "$1" in
  : > out
  for name in in out; do
    ln $name $name.hard
    ln -s $name $name.soft
  done

  code=0
  eval "\"\$PROGRAM\" $2" 2> report || code=$?
  for name in in in.hard; do
    cmp -s "$1" $name || { fail "$2: the input was changed"; break; }
  done
}

# The command $1 turns the file $2 into the file $3. More outputs may follow.
check() {
  for input in "${inputs[@]}"; do
    for output in "${outputs[@]}" "${@:4}"; do
      line="$1 $input ${output//OUT/in}"
      run "$2" "$line"
      [ $code = 2 ] && grep -q 'would overwrite the input' report || fail "$line: not refused"

      line="$1 $input ${output//OUT/out}"
      run "$2" "$line"
      [ $code = 0 ] && { cmp -s "$3" out || cmp -s "$3" out.hard; } || fail "$line: $(cat report)"
    done
  done
}

check record "$beats" tape
check age tape tape
check 'refresh --spares 0' tape tape
check read tape "$beats" '>> OUT'

# A device that's both input and output, as a terminal is, holds nothing that could be overwritten.
"$PROGRAM" read - < /dev/null > /dev/null 2> report || true
grep -q "isn't a WAV file" report || fail "one device for both streams: $(cat report)"

[ $failures = 0 ]
