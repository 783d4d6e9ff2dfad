#!/bin/bash
# However a command is reading, a signal to stop ends it quietly, with the old output as it was and
# no part of the new one left behind. Each job is far too long to end first.
set -eu

here=$(dirname "$0")
awk -v count=65535 -f "$here/patterns.awk" > patterns

# This tape's length is left open, and most of it is a hole, which takes no room.
"$PROGRAM" record "$here/../examples/beats.txt" -o tape
printf '\377\377\377\377' | dd of=tape bs=1 seek=40 conv=notrunc status=none
truncate -s 64G tape

# A command that misses its signal fails at 2 GB, before it can fill the disk.
ulimit -f $((2 * 1024 * 1024))

failures=0
for line in 'record patterns' 'age tape' 'age <(cat tape)' 'read tape' 'read <(cat tape)' \
  'refresh tape --spares 4' 'refresh <(cat tape) --spares 4'; do
  for signal in INT TERM HUP; do
    rm -rf folder
    mkdir folder
    echo old > folder/out

    # A script's background jobs would otherwise ignore INT.
    eval "exec env --default-signal \"\$PROGRAM\" $line -o folder/out" 2> report &
    while [ "$(ls -A folder)" = out ] && kill -0 $!; do sleep 0.01; done
    kill -s $signal $!
    code=0
    wait $! 2> /dev/null || code=$?

    found="exit $code, $(ls -A folder), $(head -c 9 folder/out), $(cat report)"
    if [ "$found" != "exit $((128 + $(kill -l $signal))), out, old, " ]; then
      echo "$line, $signal:" $found
      failures=$((failures + 1))
    fi
  done
done

[ $failures = 0 ]
