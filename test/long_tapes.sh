# Sends long tapes through the built program, $PROGRAM, in pipes and files, and checks the reader's
# time and memory. optimized.sh runs it. It needs Linux's /proc, and 1.7 GB of temporary files.
# slow/one_short.sh runs it with one more tape, which would take the whole over a minute.
set -e
set -u

here=$(dirname "$0")
minute=212 hour=12722 full=65535  # in patterns
milliseconds_an_hour=2000
max_kilobytes=6144
spare_kilobytes=256
kilobytes_a_core=480  # for the buffers of each core after the first
waiting_kilobytes=$((5000000 / 1024))  # for the patterns after a gap
record_kilobytes=2560 record_bytes_a_pattern=80  # a little under what `record` takes
rebuilt=  # the report's lines about spares

fail() {
  echo "$1" >&2
  exit 1
}

# Starts the reader, by the function $1, and waits until it has written `found`. Its last report
# then blocks on a full pipe, so that /proc can give its exact peak `kilobytes`, and its
# `milliseconds` of processor time. `elapsed` is the time by the clock.
measure() {
  rm -f found reports
  mkfifo reports
  exec 3<> reports
  dd if=/dev/zero of=reports bs=4096 oflag=nonblock 2> /dev/null || true
  start=$(date +%s%N)
  $1
  reader=$!
  tries=0
  until cmp -s saved found; do
    tries=$((tries + 1))
    [ $tries -lt 1200 ] || { kill $reader; fail "$1: the patterns didn't come back"; }
    sleep 0.05
  done

  elapsed=$((($(date +%s%N) - start) / 1000000))
  kilobytes=$(awk '/^VmHWM:/ { print $2 }' /proc/$reader/status)
  milliseconds=$(awk -v hz="$(getconf CLK_TCK)" '{ print int(($14 + $15) * 1000 / hz) }' \
    /proc/$reader/stat)
  [ "$kilobytes" -gt 0 ] || fail "$1: the reader couldn't be measured"
  exec 4< reports 3>&-
  report=$(tr -d '\0' <&4)
  exec 4<&-
  wait $reader
  wait
  [ "$report" = "${rebuilt}recovered $count of $count, lost 0" ] || fail "$1: $report"
}

from_a_pipe() {
  "$PROGRAM" record saved -o - 3>&- \
    | "$PROGRAM" age - -o - --years 20 --invert 3>&- \
    | STET_CORES=$cores "$PROGRAM" read - > found 2>&3 &
}

from_cat() { cat tape.wav 3>&- | STET_CORES=$cores "$PROGRAM" read - > found 2>&3 & }
from_a_file() { STET_CORES=$cores "$PROGRAM" read tape.wav > found 2>&3 & }
from_a_file_to_a_file() { STET_CORES=$cores "$PROGRAM" read tape.wav -o found 2>&3 & }

from_a_file_to_a_named_pipe() {
  rm -f pipe
  mkfifo pipe
  cat pipe > found 3>&- &
  STET_CORES=$cores "$PROGRAM" read tape.wav -o pipe 2>&3 &
}

# Writes `found` once it has printed a tape that's just like the clean one that it read.
refreshing() {
  rm -f pipe
  mkfifo pipe
  { head -c "$(wc -c < tape.wav)" | cmp - tape.wav && cp saved found; } < pipe 3>&- &
  STET_CORES=$cores "$PROGRAM" refresh tape.wav -o - --spares 0 > pipe 2>&3 &
}

# Prints the middle one of the runs' figures in this column.
median() { cut -d ' ' -f "$1" runs | sort -n | sed -n "$(($(wc -l < runs) / 2 + 1))p"; }

# Checks the time of one way of reading, on $2 cores, and finds its `peak` over $3 runs.
time_runs() {
  way=$1 cores=$2
  for _ in $(seq "$3"); do
    measure "$way"
    echo "$kilobytes $milliseconds $elapsed"
  done > runs
  peak=$(median 1)
  echo "$count patterns, $way, $cores cores: $(median 2) ms of processor time, and $peak KB"
  [ "$(median 2)" -lt $max_milliseconds ] || fail "that's too slow"
}

# Checks its memory too, and keeps its peak in a file. Several cores get five runs, since those vary
# with how the cores take turns.
check() {
  time_runs "$1" "$2" $(($2 == 1 ? 1 : 5))
  echo "$peak" > "$way.$cores.$count"
  [ "$peak" -le $max_kilobytes ] || fail "that isn't a small amount of memory"

  # On a busy machine a minute is over before every core has joined in, so it's taken on one.
  allowed=$(($(cat "$way.1.$minute") + spare_kilobytes + (cores - 1) * kilobytes_a_core))
  [ "$peak" -le $allowed ] || fail "a minute takes less"
  if [ $count = $full ]; then
    [ "$peak" -le $(($(cat "$way.$cores.$hour") + spare_kilobytes)) ] || fail "an hour takes less"
  fi
}

check_refresh() {
  time_runs refreshing 4 1
  allowed=$(($(cat "from_a_file.4.$count") + record_kilobytes + count * record_bytes_a_pattern / 1024))
  [ "$peak" -le $allowed ] || fail "read and record together take less"
}

# Moves block 1 to the tape's end, so that every other block has to wait for it.
check_with_a_gap() {
  time_runs from_cat 1 1
  echo "$peak" > "from_cat.1.$count"
  first=$((44 + 2 * 4410)) size=$((2 * 12480))
  dd if=tape.wav of=block bs=1 skip=$first count=$size status=none
  cat block >> tape.wav
  dd if=/dev/zero of=tape.wav bs=1 seek=$first count=$size conv=notrunc status=none
  echo "With block 1 last:"
  check_waiting
}

# Checks each way of reading against what it took when no block had to wait.
check_waiting() {
  for run in from_cat.1 from_a_file.1 from_a_file.4 from_a_file_to_a_file.4 \
    from_a_file_to_a_named_pipe.4; do
    time_runs "${run%.*}" "${run#*.}" 1
    [ "$peak" -le $(($(cat "$run.$count") + waiting_kilobytes)) ] || fail "waiting takes too much"
  done
}

# Records with 8 spares, and erases the first $1 blocks of every group. Any ninth is kept in
# `ninths`. A reading has to rebuild the first 8.
record_and_erase() {
  "$PROGRAM" record saved -o tape.wav --spares 8
  size=$((2 * 12480))
  for at in $(seq $((44 + 2 * 4410)) $((24 * size)) $(($(wc -c < tape.wav) - size))); do
    [ "$1" = 8 ] || dd if=tape.wav bs=$size count=1 iflag=skip_bytes skip=$((at + 8 * size)) status=none
    dd if=/dev/zero of=tape.wav bs=$size count="$1" oflag=seek_bytes seek=$at conv=notrunc status=none
  done > ninths
  rebuilt="$(awk -v count=$count 'BEGIN {
    for (n = 1; n <= count; n += 16) print "rebuilt blocks", n, "to", n + 7 < count ? n + 7 : count
  }')
the weakest group could lose 0 more blocks
"
}

check_with_8_to_rebuild() {
  record_and_erase 8
  echo "With 8 blocks of every group to rebuild:"
  for run in from_a_file.1 from_a_file.4; do
    time_runs "${run%.*}" "${run#*.}" 5
    [ "$(median 3)" -lt $max_milliseconds ] || fail "it took $(median 3) ms by the clock"
    [ "$peak" -le $(($(cat "$run.$count") + spare_kilobytes)) ] || fail "rebuilding takes too much"
  done
}

check_one_short() {
  record_and_erase 9
  code=0
  "$PROGRAM" read tape.wav > found 2> report || code=$?
  [ $code = 1 ] && [ "$(tail -n 1 report)" = "recovered 28671 of 65535, lost 36864" ] \
    || fail "one short: $(tail -n 1 report)"
  awk -v RS= '(NR - 1) % 16 >= 9 { printf "%s%s\n", gap, $0; gap = "\n" }' saved | cmp - found

  # With the ninth blocks last, all of that waits just as long, and then the reading can be measured.
  cat ninths >> tape.wav
  echo "With every group one short until the end:"
  check_waiting
}

for count in $minute $hour $full; do
  awk -v count=$count -f "$here/patterns.awk" > saved
  "$PROGRAM" record saved -o tape.wav
  max_milliseconds=$((milliseconds_an_hour * (count > hour ? count : hour) / hour))
  check from_a_pipe 1
  check from_a_file 1
  check from_a_file 4
  [ "$(median 3)" -lt $max_milliseconds ] || fail "it took $(median 3) ms by the clock"
  for way in from_a_file_to_a_file from_a_file_to_a_named_pipe; do
    check $way 1
    check $way 4
  done
  check_refresh
  [ $count != $full ] || check_with_a_gap
  rm tape.wav
  [ $count != $hour ] || check_with_8_to_rebuild
  [ $count != $full ] || [ "${1:-}" != one_short ] || check_one_short
  rebuilt=
  rm -f tape.wav
done

code=0
awk -v count=$((full + 1)) -f "$here/patterns.awk" \
  | "$PROGRAM" record - -o too_long.wav 2> report || code=$?
[ "$code" = 2 ]
grep -q 'not 65,536' report
[ ! -e too_long.wav ]
