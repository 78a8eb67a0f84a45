# Round for Late Broccoli

Write a school play's song, mark the broccoli's cues, and say what detains him each time. The
chorus sings on time. He sings each of his lines whole, late, at the entrance that harmonizes best,
and finishes after the curtain if he has to. You get the round as a woodblock score (SVG) and as
sound (WAV), with the stage manager's report.

Build it with `stet build -o broccoli`, and then:

    ./broccoli example > harvest.song
    ./broccoli perform harvest.song --score harvest.svg --sound harvest.wav
    ./broccoli example --seed 7 | ./broccoli perform - --sound seven.wav
    ./broccoli perform songs/lament.song --score lament.svg
    ./broccoli perform harvest.song --pages class
    ./broccoli perform harvest.song --curtain 8 --sound friday.wav --pages friday
    ./broccoli signs

The score is one long strip, so open it in a browser and scroll to the right. A mistake in a song
exits with 1, and trouble with a file or an option exits with 2. An output may be a pipe or
`/dev/stdout`. If it's standard output, the report goes to standard error.

To keep your songs, `--score` replaces an existing file only if it's empty or begins with `<svg`,
and `--sound` only if it's empty or begins with `RIFF`. That goes for a file under any name,
including one that standard output is appended to. For any other file, the program exits with 2,
saves no output and prints no report. It looks at every output's file at the start, the pages' too,
and again once the sound is made, before any is replaced. A file that's changed after that last look
isn't protected. Nor is one that the shell empties for `>`.

## One evening at a time

A run that's refused, or stopped while its sound is being made, leaves your score, sound, pages and
songs as they were. These are refused at the start: an output whose folder is missing and won't be
made for the pages, an output that is a folder, a sound with the score's name, and a sound that's too
long. No file is replaced or removed until the sound has been wholly made. There are limits:
- The files are then saved one at a time: the sound, the score and the pages. If a save fails, as on
  a full disk, the message names those that were already saved. Ctrl-C at that stage can leave some
  new and some old, without a message.
- After Ctrl-C, the pages' new folder and hidden unfinished files may stay.
- What has gone to a pipe or a device can't be taken back. It gets the score before the sound is
  made, and the sound as it's made.

## An early curtain

`--curtain BAR` brings the curtain down at the end of that bar, numbered as in the report. The chorus
and the piano stop there, and the chorus lets go of a note that it's holding. A cue that would have
come later is never given, so he can't be too busy for it. If the curtain falls in the middle of a
cue, he still sings all of its line. His entrances are chosen afresh, against what the chorus sings
that evening.

The whole song is still read, so a mistake in it is refused wherever it is. If BAR isn't a whole
number from 1 up, or the song has fewer bars, or the chorus would have only rests, the program exits
with 2, prints no report, and saves and removes nothing.

## Pages for the class

`--pages FOLDER` saves the score as A4 landscape pages, page-001.svg and so on, and the report lists
them. Each cue's spotlight and figure are together on one page, with its caption, and a ruler that's
cut off names that page.

Each page asks for A4 landscape paper with no margins, on which a beat is 10 mm. If your viewer
ignores that, choose A4, landscape, no margins and a scale of 100%, and not "fit to page".

A page holds 25 beats at most. He is *on his way* at a break if some cue's spotlight is before it
and that cue's figure isn't. A page ends with the performance if that fits, or else at the last bar
line at which he isn't on his way (from the curtain on, any beat's end will do), or else after 25
beats. If he's on his way, the next page goes back to the earliest such spotlight. The singers skip
the beats that it repeats, which are shaded, and carry on at the red arrow. A note that's held
across a break is tied.

A missing folder is made. A page replaces only an empty file or one that begins with `<svg`, and
never follows a link. No other output may have a page's name in that folder. Otherwise the program
exits with 2, and saves and removes nothing. Once the pages are saved, old ones that are numbered
past the last are removed, if they begin with `<svg`, even if they're drawings of your own. The report
then ends with their numbers, as in `Old pages removed: 2, 3, 4.`

A song, a score or a sound that leads out of the pages' folder by a link is refused with 2, so name
the file itself. Ignore the advice about package.stet that's printed above that message.

## The notation

    title: Are You Coming
    tempo: 112
    seed: 3

    # He is stuck in the door for the first four bars.
    [# C D E C | C D E C | E F G - | E F G - ]
    words: Are you com-ing, are you com-ing, Broc-co-li, Broc-co-li?
    GA GF E C | GA GF E C | C G, C - | C G, C -

| Write | For |
|-|-|
| `C` `F#` `Bb` | A note of one beat, in the octave from middle C. There are no key signatures. |
| `C'` `G,` | A note an octave up, or an octave down. |
| `-` and `.` | Holding the last note for another beat, and a beat's rest. |
| `CD` `-E` `.G` | Two halves of a beat. |
| `\|` | A bar line. The end of a line is one too, and a bar can have any length. |
| `[~ … ]` | A cue, with its sign. What it encloses is his line, which has to begin with a note. |
| `words:` | A syllable for each note of the line above, or `_` for a note that has none. Hyphens join syllables however they're spaced, as in `Broc-co-li` or `Broc - co - li`, and never count as one. Optional. |
| `title:` `tempo:` `seed:` | Optional. The tempo is from 30 to 240, and 104 if it's left out. The seed picks the vegetables, the captions and how the piano is out of tune. |
| `#` at the start of a line | A comment. |

| Sign | He is | Beats late |
|-|-|-|
| `[?` | facing the wrong way | 1 to 3 |
| `[~` | waving to his grandmother | 4 to 6 |
| `[#` | stuck in the door | 7 to 9 |
| `[&` | tying his shoelace | 10 to 12 |
| `[^` | mistaken for a tree | 13 to 16 |
| `[@` | giving way to a snail | 17 to 24 |

He has one voice. If a short excuse comes so soon after a long one that he must still be singing,
the song is refused, and the message says which signs would fit. His line ends with the last beat
in which he sings, even if he sings only its first half, so `[~ C . . ]` is the same as
`[~ C ] . .`. Rests inside a line keep him busy.

## What's proved, and what's tested

The proofs begin once a song has been read. They end with what's handed over to be printed, drawn or
mixed. So these are only tested: reading the song and BAR, including where each bracket and bar line
falls; turning a note's name into a pitch, and the tempo into time; the messages and exit codes; and
that the report, the score, the sound and the pages truly show what was worked out.

**Proved about his lines and entrances:**
- His line is exactly the written notes between the cue's brackets, and none is held across either.
  It ends with the last beat in which he sings.
- Each cue that's given gets one entrance, which is never on time, and is within its sign's range.
  No two signs share any lateness.
- His part has all the notes of his lines and no others. Each keeps its pitch, length and syllable,
  and is as late as its entrance. No two overlap.
- A song is only refused for its cues if he has no way to finish each line before the next.
- No other entrances that he could sing would harmonize better with the chorus, in total. None that
  are just as good come sooner at any cue. The intervals rank as NOTES.md says, but their exact
  points are only tested.
- The performance ends at the curtain or with the last beat in which he sings, whichever is later.

**Proved about `--curtain`:**
- The chorus sings just the notes that begin before that bar's end, and lets go there. Just the cues
  that begin before then are given, each with its whole line. That the piano stops is only tested.
- With the last bar, the song that's performed is the same as without `--curtain`.
- A bar from 1 up is refused just when the song has fewer, or no note begins before its end. Then
  nothing is saved or removed.
- A run works out one performance, and makes all its outputs from that one.

**Proved about the sound, the score and the pages:**
- The mixer is given every note of the chorus's and of his, at its time and for its length. Each of
  his entrances is just its lateness after the same note in the chorus, and the recording is long
  enough for his last note. That a sound is only refused when it's too long is only tested.
- The score's scale of distance and the sound's scale of time are in exact proportion. That a beat
  is a centimetre on a page is only tested.
- The place that's chosen for him is at least a beat from every spotlight, or else in front of the
  stage. The place for what detained him is always at least a beat from them.
- Pages begin and end by the rules above. Apart from the repeats, every beat is on exactly one page.
  Each cue's spotlight and figure fall together on exactly one page.
- Apart from the repeats, a page's share of a part is just the notes that are sung in its beats, in
  order. Each keeps its pitch, is tied wherever it's cut, and has its syllable only at its start.

**Proved about your files:**
- Neither the score nor the sound is saved until both their files have been looked at. An ordinary
  file with anything in it has to begin with `<svg` for the score, or `RIFF` for the sound.
- No page is saved until any sound has been wholly made, and the outputs have passed their checks
  again. Nor is the score, unless it was found to be a pipe or a device, and the sound's own save
  can't finish before then. That this second look refuses a song that has just appeared is only tested.
- A page is only saved where there was seen to be nothing, an empty file or one that begins with
  `<svg`.
- A file is only removed once saving has ended without a failure, and it has been seen to begin with
  `<svg`. That it's a page past the last is only tested.
- The list of removed pages gains every file that's removed, and no other. Turning that list into the
  report's line is only tested.

Any SVG that begins with `<svg` passes these checks, and so does any WAV for the sound, even if this
program didn't make it. It's only tested that every output is saved when it's allowed, that a refused
output stops the others as described above, and that a link or a stream leads to the file that was
looked at.

**Checked by the compiler:** only src/main.stet, with its parts src/saving.stet and
src/page_folder.stet, can reach a file, the clock or anything else outside the program. It changes
files only by saving them, making folders, removing an empty folder and removing old pages.

**How the rest is tested:**
- Reading the notation, and choosing the entrances from the text onward, are compared with plain
  models on generated songs. The signs that a refusal offers are tried for every pair of signs.
  Moving a `]` past rests is tried on generated songs.
- Generated songs are cut short at any beat, even inside a cue or a note. Their entrances are
  compared with the plain model's, and their scores and pages are read back.
- Generated scores are read back: every note's time, length, pitch, word and hyphen on both staves,
  and each spotlight, figure and ruler, with the delay that it states. A script measures the
  drawings' outlines, to see that the spotlights are empty. The words are checked for room against
  their widths in one wide font. Nothing tests how a viewer renders the score.
- Generated pages are read back too: both parts as they'd be sung from page to page, each cue's
  number, distance, rulers and caption, and the size and room of all the text, even with a cue on
  every beat. That relies on the viewer setting each text to the width that the page gives it.
- Two pages are printed to PDF by Chromium, if it's installed, and the sheet and a beat are measured.
- A run is killed before each of its file operations in turn, and a song is put under each output's
  name at each one until the sound is nearly made. The disk fails at each change in turn, and the
  message is compared with what changed. After a refusal, the whole disk is compared with what it was.
- Every frame of one short song is compared with a plain mix. A script times both the chorus and him
  at each cue of four saved sounds, and compares that with the saved scores, to within about 2 ms.
- The piano's chords, the voices, the captions, the report, that two runs give the same files, and
  that an output which goes down a pipe arrives whole and alone.

**Checked at run time:** that the sound fits in a WAV file, that an output replaces only its own
kind of file, and that neither the sound nor a page replaces another output.
