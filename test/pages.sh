#!/bin/sh
# Tries --pages in the built program, $PROGRAM, with links, streams and over a thousand pages.
set -eu

# Expects the message that's given first, from the options that follow it.
refused() {
  message=$1
  shift
  code=0
  "$PROGRAM" perform harvest.song "$@" 2> err || code=$?
  test "$code" = 2
  echo "broccoli: $message" | cmp - err
}

# The pages are well formed, and the same each time.
"$PROGRAM" example > harvest.song
"$PROGRAM" perform harvest.song --pages term/class --score strip.svg > report
test "$(ls -A term/class | xargs)" = "page-001.svg page-002.svg page-003.svg page-004.svg"
python3 -c 'import sys, xml.dom.minidom; [xml.dom.minidom.parse(f) for f in sys.argv[1:]]' term/class/*
"$PROGRAM" perform harvest.song --pages again --score /dev/stdout 2> err | cmp - strip.svg
cmp err report
diff -r term/class again

# The other outputs can still go to any stream.
ln -s /dev/stdout screen
"$PROGRAM" perform harvest.song --pages again --score screen 2> err | cmp - strip.svg
"$PROGRAM" perform harvest.song --pages again --score /dev/fd/3 3>&1 > err | cmp - strip.svg
"$PROGRAM" perform harvest.song --pages again --score screen 2> err > redirected
cmp redirected strip.svg

# A page goes through no link, and into no folder or pipe.
for make in 'ln -s ../harvest.song' 'ln -s ../strip.svg' 'ln -s page-001.svg' mkdir mkfifo; do
  mkdir out
  $make out/page-002.svg
  refused "--pages would overwrite a file that isn't a score" --pages out
  test "$(ls -A out)" = page-002.svg
  rm -r out
done
mkdir out
ln harvest.song out/page-004.svg
refused "--pages would overwrite the song" --pages out

# Past the last page, they're all left alone.
mv out/page-004.svg out/page-005.svg
ln -s ../harvest.song out/page-006.svg
mkfifo out/page-007.svg
"$PROGRAM" perform harvest.song --pages out | cmp - report
test "$(ls -A out | wc -l)" = 7
"$PROGRAM" example | cmp - harvest.song

# Another output can't reach a page's name by a link or a stream, even if it doesn't exist yet.
ln -s out/page-009.svg dangling
ln -s out shortcut
for name in dangling shortcut/page-009.svg "$PWD/out/page-009.svg"; do
  refused "--pages would overwrite another output" --pages out --score "$name"
  test ! -e out/page-009.svg
done
refused "--pages would overwrite another output" --pages out --sound /dev/stdout > out/page-009.svg
refused "--pages would overwrite another output" --pages new --score new

# Expects a refusal of the name that's given first, from the arguments that follow it.
leads_out() {
  message="\"$1\" leads out of the pages' folder by a link, so name the file itself"
  shift
  before=$(ls -lAR "$top/linked" "$top/elsewhere")
  code=0
  "$PROGRAM" perform "$@" > "$top/err" 2>&1 || code=$?
  test "$code" = 2
  test "$(tail -n 1 "$top/err")" = "broccoli: $message"
  test "$(ls -lAR "$top/linked" "$top/elsewhere")" = "$before"
}

# A song can't be linked out of the pages' folder.
top=$PWD
mkdir linked elsewhere
cp harvest.song elsewhere/song
ln -s ../elsewhere/song linked/s.song
(cd linked; leads_out s.song s.song --pages .)

# Nor can any file that's named, however it or the folder is reached.
mkdir linked/below
ln -s ../../elsewhere/song linked/below/direct
ln -s ../../elsewhere/missing linked/below/dangling
ln -s ../../elsewhere linked/below/folder
ln -s direct linked/below/chain
ln -s linked/below/direct detour
for name in direct dangling folder/song chain "$top/linked/below/direct" ../../detour; do
  for folder in . .. "$top/linked/"; do (
    cd linked/below
    leads_out "$name" "$name" --pages "$folder" --score new.svg
    leads_out "$name" "$top/harvest.song" --pages "$folder" --score "$name" --sound new.wav
    leads_out "$name" "$top/harvest.song" --pages "$folder" --score new.svg --sound "$name"
  ) done
done

# A link that stays inside the folder will do, and so will one that's outside it.
ln -s song elsewhere/alias
"$PROGRAM" perform elsewhere/alias --pages elsewhere | cmp - report
"$PROGRAM" perform linked/s.song --pages linked/class | cmp - report

# A refused sound makes no folder.
refused "--sound would overwrite the score" --pages new --score both --sound both
refused "--sound would overwrite the score" --pages new --score new/both --sound new/both
test ! -e new

# After page 999 there are more digits, and a short song clears them all away.
yes '[~ C D EF G ] [# A - . B ] C C C C' | head -n 2100 > long.song
"$PROGRAM" perform long.song --pages long > long.report
test "$(grep -c '^Page ' long.report)" = "$(ls -A long | wc -l)"
grep -q '>Page 1000 of ' long/page-1000.svg
echo "Old pages removed: $(seq -s ', ' 5 "$(ls -A long | wc -l)")." | cat report - > cleared
"$PROGRAM" perform harvest.song --pages long | cmp - cleared
diff -r long again
