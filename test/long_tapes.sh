# Sends long tapes through the built program, $PROGRAM, in pipes and files, and checks the reader's
# time and memory. optimized.sh runs it.
set -e
set -u

if ! env time -f %M true 2> /dev/null; then
  echo "GNU time isn't installed" > "$SKIP_FILE"
  exit 0
fi

# Prints this many different patterns, in the standard layout.
patterns() {
  awk -v count="$1" 'BEGIN {
    split("kick snare clap rim tom hat open crash", voices)
    for (n = 1; n <= count; n++) {
      if (n > 1) print ""
      printf "pattern Take %d\ntempo %d\nswing %d\n", n, 30 + n % 271, 50 + n % 26
      for (v = 1; v <= 8; v++) {
        steps = "x"
        for (s = 0; s < n % 16; s++) steps = steps substr("..oxX", 1 + int(rand() * 5), 1)
        printf "%-6s%s\n", voices[v], steps
      }
    }
  }'
}

# Records this many patterns, ages them by 20 years and reads them back. Sets the reader's
# `seconds` of processor time and its peak `kilobytes`.
round_trip() {
  patterns "$1" > saved
  "$PROGRAM" record saved -o - \
    | "$PROGRAM" age - -o - --years 20 --invert \
    | env time -o usage -f '%U %M' "$PROGRAM" read - > found 2> report
  cmp saved found
  [ "$(cat report)" = "recovered $1 of $1, lost 0" ]
  read -r seconds kilobytes < usage
  echo "$1 patterns: read in $seconds s and $kilobytes KB"
}

# Records this many patterns to a file, which is read on several cores. Sets `kilobytes` to the
# least of three peaks, since they vary with how the cores take turns.
from_file() {
  patterns "$1" > saved
  "$PROGRAM" record saved -o tape.wav
  for _ in 1 2 3; do
    env time -a -o "peaks$1" -f %M "$PROGRAM" read tape.wav > found 2> report
    cmp saved found
  done
  kilobytes=$(sort -n "peaks$1" | head -n 1)
  echo "$1 patterns: read from a file in $kilobytes KB"
  rm tape.wav
}

round_trip 212  # a minute
minute_kilobytes=$kilobytes

round_trip 12722  # an hour
[ "${seconds%.*}" -lt 2 ]
[ "$kilobytes" -le $((minute_kilobytes + 1024)) ]

round_trip 65535  # a full tape, of over five hours
[ "$kilobytes" -le $((minute_kilobytes + 1024)) ]

from_file 212
minute_kilobytes=$kilobytes
from_file 12722
[ "$kilobytes" -le $((minute_kilobytes + 1024)) ]

code=0
patterns 65536 | "$PROGRAM" record - -o too_long.wav 2> report || code=$?
[ "$code" = 2 ]
grep -q 'not 65,536' report
[ ! -e too_long.wav ]
