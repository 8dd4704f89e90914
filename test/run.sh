#!/bin/sh
# Tests the output and exit codes of the built program, $PROGRAM. It runs in an empty folder.
set -eu

# check CODE LINE: reports on the shot, and expects that exit code and last line.
check() {
  code=0
  "$PROGRAM" shot 'f.##.exr' --once --settle 100ms > out || code=$?
  if [ "$code" != "$1" ] || [ "$(tail -n 1 out | cut -d ' ' -f 2-)" != "$2" ]; then
    echo "expected exit code $1 and '$2', but got $code and: $(cat out)"
    exit 1
  fi
}

mkdir shot
printf 'render 1\nframes 1-3\n' > shot/r1.ticket
echo '[render 1]' > shot/f.01.exr
check 1 'redo 2-3'

# A stall that began before the program did is found by the files' times.
if grep stalled out; then exit 1; fi
touch -d '1 hour ago' shot/*
check 1 'redo 2-3'
grep -q 'stalled 2-3$' out

# A frame that's held open isn't redone, though it's empty and was opened before the program began.
exec 3> shot/f.02.exr
check 1 'redo 3'
echo '[render 1]' >&3
exec 3>&-

# A named pipe in a frame's place doesn't hang the program.
mkfifo shot/f.03.exr
check 1 'redo none'
grep -q 'unreadable 3$' out
rm shot/f.03.exr

echo '[render 1]' > shot/f.03.exr
check 0 'ready 1-3'
