#!/bin/sh
# Tries the built program, $PROGRAM, in an empty folder.
set -eu

# Expects the exit code that's given first, from the arguments that follow it.
exits_with() {
  expected=$1
  shift
  code=0
  "$PROGRAM" "$@" 2> err || code=$?
  test "$code" = "$expected"
}

"$PROGRAM" signs | grep -q 'stuck in the door'

# The same song gives the same files, and a second run replaces the first run's.
"$PROGRAM" example > harvest.song
"$PROGRAM" perform harvest.song --score a.svg --sound a.wav > report
grep -q 'Notes due: 49. Notes sung: 49.' report
cksum a.svg a.wav > first
"$PROGRAM" perform - --score a.svg --sound a.wav < harvest.song | cmp - report
cksum a.svg a.wav | cmp - first

# A score that's sent down a pipe has nothing after it.
"$PROGRAM" perform harvest.song --score /dev/stdout 2> err | cmp - a.svg

# Wherever an output goes, it arrives whole and alone, and the report still arrives somewhere else.
echo '[? C ] E' > short.song
ln -s /dev/stdout screen
for option in --score --sound; do
  "$PROGRAM" perform short.song "$option" saved > short.report
  for name in /dev/stdout /dev/fd/1 screen; do
    "$PROGRAM" perform short.song "$option" "$name" 2> err | cmp - saved
    cmp err short.report
  done
  for name in /dev/stdout /dev/fd/1 screen out; do
    "$PROGRAM" perform short.song "$option" "$name" > out 2> err
    cmp out saved
    cmp err short.report
  done
  "$PROGRAM" perform short.song "$option" /dev/fd/3 3>&1 > out | cmp - saved
  cmp out short.report
  rm saved
done

# The song is safe under any name.
ln -s harvest.song link
exits_with 2 perform - --sound link < harvest.song
exits_with 2 perform harvest.song --sound /dev/stdout >> harvest.song
"$PROGRAM" example | cmp - harvest.song

# So is any other song, even through a stream that's appended to it.
ln harvest.song twin
for kind in score sound; do
  for name in harvest.song link twin /dev/stdout /dev/fd/1 screen /dev/fd/3; do
    exits_with 2 perform short.song "--$kind" "$name" >> harvest.song 3>> harvest.song
    echo "broccoli: --$kind would overwrite a file that isn't a $kind" | cmp - err
    "$PROGRAM" example | cmp - harvest.song
  done
done

# A device and a named pipe hold nothing to lose, and a score can be appended to a score.
"$PROGRAM" perform short.song --sound /dev/null | cmp - short.report
mkfifo pipe
timeout 60 cat pipe > piped.svg &
"$PROGRAM" perform harvest.song --score pipe | cmp - report
wait
cmp piped.svg a.svg
"$PROGRAM" perform harvest.song --score /dev/stdout >> piped.svg 2> err
cat a.svg a.svg | cmp - piped.svg

# One reader can take the score from one pipe, and then the sound from another.
mkfifo second_pipe
timeout 60 cat pipe second_pipe > piped &
timeout 60 "$PROGRAM" perform harvest.song --score pipe --sound second_pipe | cmp - report
wait
cat a.svg a.wav | cmp - piped

# A refused run sends nothing down a pipe.
for name in nope/a.wav /dev/stdout; do
  test -z "$("$PROGRAM" perform short.song --score /dev/stdout --sound "$name" 2> err)"
  test -s err
done

# A very long song has a score, and is refused a sound that no WAV file could hold.
yes '[~ C D EF G ] [# A - . B ] C C C C' | head -n 5000 > long.song
"$PROGRAM" perform long.song --score long.svg | grep -q 'Notes due: 35000. Notes sung: 35000.'
exits_with 1 perform long.song --sound long.wav
grep -q 'too long for a WAV file' err
test ! -e long.wav

# An early curtain makes it short enough, and one after its last bar changes nothing.
head -n 2 long.song | "$PROGRAM" perform - --sound two.wav > report
"$PROGRAM" perform long.song --curtain 2 --sound long.wav | cmp - report
cmp long.wav two.wav
"$PROGRAM" perform long.song --curtain 5000 --score /dev/stdout 2> err | cmp - long.svg
