#!/bin/sh
# Interferes with the built program, $PROGRAM, while it's making a sound.
set -eu

"$PROGRAM" example > harvest.song
yes '[? C D E F ] G A G F' | head -n 30 > long.song

# Starts a run with these options, and holds it once some of its sound has been written.
start() {
  "$PROGRAM" perform long.song "$@" > out 2> err &
  run=$!
  timeout 60 sh -c 'until test "$(cat .[!.]* 2> /dev/null | wc -c)" -gt 0; do sleep 0.01; done'
  kill -STOP $run
}

# Lets the run go on, and expects this exit code and no report.
finish() {
  kill -CONT $run
  code=0
  wait $run || code=$?
  test "$code" = "$1"
  test ! -s out
}

# A song that's saved under the sound's name is kept, and no folder is left for the pages.
start --score new.svg --sound new.wav --pages new
cp harvest.song new.wav
finish 2
echo "broccoli: --sound would overwrite a file that isn't a sound" | cmp - err
cmp harvest.song new.wav
test "$(ls -A | tr '\n' ' ')" = "err harvest.song long.song new.wav out "

# So is one where the sound's link used to lead.
ln -s target.wav link.wav
start --sound link.wav
rm link.wav
cp harvest.song target.wav
finish 2
cmp harvest.song target.wav

# So is a folder.
start --score new.svg --sound folder.wav
mkdir folder.wav
finish 2
echo "broccoli: \"folder.wav\": it's a folder" | cmp - err
test ! -e new.svg

# A run that's stopped leaves the old evening.
"$PROGRAM" perform harvest.song --score h.svg --sound h.wav --pages class > out
cksum h.svg h.wav class/* > before
start --score h.svg --sound h.wav --pages class
kill -TERM $run
finish 143
cksum h.svg h.wav class/* | cmp - before
