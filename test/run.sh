#!/bin/sh
# Tests the output and exit codes of the built program, $PROGRAM. It runs in an empty folder.
set -e
set -u

# Runs a command, saves what it prints in the files out and err, and checks its exit code.
expect_exit() {
  expected_code=$1
  shift
  code=0
  "$@" > out 2> err || code=$?
  if [ "$code" != "$expected_code" ]; then
    echo "$*: expected exit code $expected_code, but got $code: $(cat err)"
    exit 1
  fi
}

expect_text() {
  grep -qF -- "$2" "$1" || { echo "expected '$2' in $1, but got: $(cat "$1")"; exit 1; }
}

beats=$(dirname "$0")/../examples/beats.txt

expect_exit 0 "$PROGRAM" record "$beats" -o tape.wav
"$PROGRAM" record - -o - < "$beats" | cmp - tape.wav

expect_exit 0 "$PROGRAM" read tape.wav
cmp out "$beats"

# A pipe that delivers an odd number of bytes at a time splits samples and the header.
dd if=tape.wav bs=7 2> /dev/null | "$PROGRAM" read - | cmp - "$beats"

head -c 70000 tape.wav > short.wav
expect_exit 1 "$PROGRAM" read short.wav
expect_text err 'lost blocks 3 to 5'

# A partial reading keeps a file that has anything in it, even behind a link. Any stream gets it.
cp out rescued
cp "$beats" whole
ln -s whole whole.soft
for name in whole whole.soft; do
  expect_exit 1 "$PROGRAM" read short.wav -o $name
  expect_text err 'kept the old file'
  cmp whole "$beats"
done

ln -s /dev/stdout stdout.soft
mkfifo pipe
for name in - /dev/stdout stdout.soft /dev/fd/4 pipe /dev/null; do
  [ $name != pipe ] || cat pipe > piped &
  expect_exit 1 "$PROGRAM" read short.wav -o $name 4> fourth
  wait
  [ "$(tail -n 1 err)" = 'recovered 2 of 5, lost 3' ]
  case $name in
    /dev/fd/4) cmp fourth rescued ;;
    pipe) cmp piped rescued ;;
    /dev/null) ;;
    *) cmp out rescued ;;
  esac
done

# So it is with a partial refresh, whose tape is the one that the rescued patterns make.
"$PROGRAM" record rescued -o rescued.wav --spares 2
for name in whole whole.soft; do
  expect_exit 1 "$PROGRAM" refresh short.wav -o $name --spares 2
  expect_text err 'kept the old file'
  cmp whole "$beats"
done

expect_exit 1 "$PROGRAM" refresh - -o - --spares 2 < short.wav
cmp out rescued.wav
cat pipe > piped &
expect_exit 1 "$PROGRAM" refresh short.wav -o pipe --spares 2
wait
cmp piped rescued.wav

expect_exit 2 "$PROGRAM" record missing -o tape.wav
expect_text err 'no such file or folder'

# No command overwrites its input, by whatever name. same_file.sh tries every way.
cp "$beats" beats
cp tape.wav kept.wav
for link in 'ln' 'ln -s'; do
  for command in 'record beats' 'age tape.wav' 'read tape.wav'; do
    $link "${command#* }" other_name
    expect_exit 2 "$PROGRAM" $command -o other_name
    expect_text err 'the output would overwrite the input'
    rm other_name
  done
done
expect_exit 2 "$PROGRAM" read - -o tape.wav < tape.wav
cmp beats "$beats"
cmp tape.wav kept.wav

expect_exit 0 "$PROGRAM" --help
expect_text out usage
