# Checks that the built program, $PROGRAM, writes the very tapes and readings that it wrote before
# it was tuned, from files and from pipes. optimized.sh runs it.
set -e
set -u

here=$(dirname "$0")

# Prints the checksums of the patterns and the report, and the exit code.
reading() {
  code=0
  "$PROGRAM" read "$1" > found 2> report || code=$?
  echo "patterns $(cksum < found), report $(cksum < report), exit $code"
}

describe() {
  from_file=$(reading "$1")
  [ "$(cat "$1" | reading -)" = "$from_file" ]
  echo "  tape $(cksum < "$1"), $from_file"
}

answers() {
  awk -v count=1500 -f "$here/patterns.awk" > saved
  "$PROGRAM" record saved -o fresh.wav
  "$PROGRAM" record saved -o - | cmp - fresh.wav
  "$PROGRAM" read - < fresh.wav 2> report | cmp - saved
  "$PROGRAM" read fresh.wav -o /dev/stdout 2> report | cmp - saved

  # While one core waits to print, the others get as far ahead as they can.
  for cores in 2 3 8; do
    STET_CORES=$cores "$PROGRAM" read fresh.wav 2> report | { sleep 0.3; cat; } | cmp - saved
  done

  # A named pipe is written in another way than a file or standard output is.
  mkfifo pipe
  "$PROGRAM" read fresh.wav -o pipe 2> report &
  cmp pipe saved
  wait $!
  "$PROGRAM" age fresh.wav -o pipe &
  cmp pipe fresh.wav
  wait $!

  # Printing that's lost is reported, on one core or on several.
  for tape in fresh.wav -; do
    code=0
    cat fresh.wav | "$PROGRAM" read $tape > /dev/full 2> report || code=$?
    [ $code = 2 ]
    grep -q 'the disk is full' report
  done

  echo fresh
  describe fresh.wav

  while read -r options; do
    "$PROGRAM" age fresh.wav -o worn.wav $options
    cat fresh.wav | "$PROGRAM" age - -o - $options | cmp - worn.wav
    echo "$options"
    describe worn.wav
  done << END
--years 20
--years 45 --dropouts 10
--years 60 --invert --seed 7
--dropouts 200 --seed 2
--wow 30 --seed 3
--hiss 55 --invert
--stretch 42
--wow 50 --stretch 100 --hiss 400 --dropouts 6000
END

  echo "survey $("$PROGRAM" survey --blocks 60 | cksum)"
}

answers > answers.txt
diff "$here/same_answers.txt" answers.txt
