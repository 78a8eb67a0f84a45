# Round for Late Broccoli

This program turns a school play's song into an accidental round. You write a tune for the vegetable
chorus, mark the broccoli's cues, and say what detains him each time. The chorus sings on time. He
sings each of his lines whole and late, at the entrance that harmonizes best, and finishes after the
curtain if he has to. You get a woodblock score (SVG), the sound (WAV) and the stage manager's report.

## A first song

Build the program with `stet build -o broccoli`, and save this as coming.song. The brackets enclose
his line, and their `#` says that he is stuck in the door.

    title: Are You Coming
    tempo: 112

    [# C D E C | C D E C | E F G - | E F G - ]
    words: Are you com-ing, are you com-ing, Broc-co-li, Broc-co-li?
    GA GF E C | GA GF E C | C G, C - | C G, C -

Then perform it:

    ./broccoli perform coming.song --score coming.svg --sound coming.wav

That saves the score and the sound, and prints this report:

    Are You Coming
    The chorus sings for 32 beats (17.14 s).

    Cue 1, bar 1, beat 1: stuck in the door, 8 beats (4.29 s) late.
      The Broccoli is wider than the door.

    The curtain falls. The Broccoli feels that it went well.
    Notes due: 14. Notes sung: 14.

The score is one long strip, so open it in a browser and scroll to the right. An empty spotlight
marks each cue, and the green figure stands as far to its right as he is late.

There is a longer song in songs/lament.song. `./broccoli example` prints another, whose tune you
can vary with `--seed`. A song named `-` is read from standard input, so this performs one:

    ./broccoli example --seed 7 | ./broccoli perform - --sound seven.wav

## The notation

| Write | For |
|-|-|
| `C` `F#` `Bb` | A note of one beat, in the octave from middle C. There are no key signatures. |
| `C'` `G,` | A note an octave up, or an octave down. |
| `-` and `.` | Holding the last note for another beat, and a beat's rest. |
| `CD` `-E` `.G` | Two halves of a beat. |
| `\|` | A bar line. The end of a line is one too, and a bar can have any length. |
| `[~ … ]` | A cue, with its sign. What it encloses is his line, which has to begin with a note. |
| `words:` | A syllable for each note of the line above, or `_` for a note that has none. Hyphens join syllables however they're spaced, as in `Broc-co-li` or `Broc - co - li`, and never count as one. Optional. |
| `title:` `tempo:` `seed:` | Optional. The tempo is from 30 to 240, and 104 if it's left out. The seed picks the vegetables, the captions and how the piano is out of tune. |
| `#` at the start of a line | A comment. |

Each sign stands for a range of lateness. `./broccoli signs` lists them too.

| Sign | He is | Beats late |
|-|-|-|
| `[?` | facing the wrong way | 1 to 3 |
| `[~` | waving to his grandmother | 4 to 6 |
| `[#` | stuck in the door | 7 to 9 |
| `[&` | tying his shoelace | 10 to 12 |
| `[^` | mistaken for a tree | 13 to 16 |
| `[@` | giving way to a snail | 17 to 24 |

He has one voice. If a short excuse comes so soon after a long one that he must still be singing,
the song is refused, and the message says which signs would fit. His line ends with the last beat
in which he sings, even if he sings only its first half, so `[~ C . . ]` is the same as
`[~ C ] . .`. Rests inside a line keep him busy.

## Pages for the class

    ./broccoli perform coming.song --pages class

`--pages FOLDER` saves the score as A4 landscape pages, page-001.svg and so on, and the report lists
them. A missing folder is made. Each cue's spotlight and figure are together on one page, with its
caption, and a ruler that's cut off names that page.

Each page asks for A4 landscape paper with no margins, on which a beat is 10 mm. If your viewer
ignores that, choose A4, landscape, no margins and a scale of 100%, and not "fit to page".

A page holds 25 beats at most. He is *on his way* at a break if some cue's spotlight is before it
and that cue's figure isn't. A page ends with the performance if that fits, or else at the last bar
line at which he isn't on his way (from the curtain on, any beat's end will do), or else after 25
beats. If he's on his way, the next page goes back to the earliest such spotlight. The singers skip
the beats that it repeats, which are shaded, and carry on at the red arrow. A note that's held
across a break is tied.

## An early curtain

    ./broccoli perform coming.song --curtain 6 --sound friday.wav

`--curtain BAR` brings the curtain down at the end of that bar, numbered as in the report. The chorus
and the piano stop there, and the chorus lets go of a note that it's holding. A cue whose first note
would have come later is never given, so he can't be too busy for it. If the curtain falls in the
middle of a cue, he still sings all of its line as it's written. His entrances and the piano's key
and chords are chosen afresh, from what's sung that evening.

The whole song is still read, so a mistake in it is refused wherever it is. The run is also refused
if BAR isn't a whole number from 1 up, or the song has fewer bars, or the chorus would have only rests.

## Your files

A mistake in a song, or a sound that's too long, exits with 1. Trouble with a file or an option exits
with 2. A run that's refused prints no report. It leaves your score, sound, pages and songs as they
were, and so does one that's stopped while its sound is being made. A run is refused if:
- The score or a page would replace a file that isn't empty and doesn't begin with `<svg`, or the
  sound would replace one that isn't empty and doesn't begin with `RIFF`. That goes for a file under
  any name, including one that standard output is appended to.
- The score or the sound is a folder, or its folder is missing and won't be made for the pages.
- The sound has the score's name, or either has a page's name in the pages' folder.
- A page would have to follow a link.
- The song, the score or the sound leads out of the pages' folder by a link. Name the file itself,
  and ignore the advice about package.stet that's printed above that message.

The program looks at every output's file at the start, and again once the sound is wholly made. Only
then does it replace any. Once the pages are saved, it removes old ones that are numbered past the
last, if they begin with `<svg`. The report then ends with a line such as `Old pages removed: 2, 3.`

The score or the sound may go to a pipe or `/dev/stdout`. If one goes to standard output, the report
goes to standard error.

## Limits

- A WAV file holds about six and three quarter hours. A longer song can still have a score and a report.
- Only a file's first four bytes say what it is. So a drawing of your own that begins with `<svg` can
  be replaced, or removed as an old page, and `--sound` replaces even a draft that begins with `RIFF`.
- A file that's changed after the last look isn't protected. Nor is one that the shell empties for `>`.
- The files are saved one at a time: the sound, the score and the pages. If a save fails, as on a
  full disk, the message names those that were already saved. Ctrl-C at that stage can leave some
  new and some old, without a message.
- After Ctrl-C, the pages' new folder and hidden unfinished files may stay.
- What has gone to a pipe or a device can't be taken back. It gets the score before the sound is
  made, and the sound as it's made.

## What's proved

The proofs begin once a song has been read, and end with what's handed over to be printed, drawn or
mixed. Within those bounds, these hold for every song:
- Each cue that's given gets one entrance, which is never on time and is within its sign's range.
- He sings every note of his lines and no others, each unchanged and as late as its entrance. No two
  overlap, and the performance and the recording last until he has finished.
- No other entrances that he could sing would rate better for harmony in total, and ties go to the
  soonest. A song is only refused for its cues if he has no way to sing them.
- An early curtain keeps just the notes and the cues that begin before it, and each of those cues
  keeps its whole line. After the last bar, it changes nothing.
- A run works out just one performance. The mixer is given every note of both voices at its time, and
  the score's scale of distance is in exact proportion to the sound's scale of time.
- The place that's chosen for him is at least a beat from every spotlight, or else in front of the stage.
- Pages begin and end by the rules above, with each cue's spotlight and figure together on exactly
  one. Apart from the repeats, every beat is on exactly one page, which is given just its notes.
- No output is saved until its file has been seen to be missing, empty or of its own kind, unless it
  isn't an ordinary file. No save finishes until the sound is made and the checks have run again,
  apart from that of a score that's found to be going to a pipe or a device.
- A file is only removed once saving has ended without a failure, and it has been seen to begin with
  `<svg`. The list of removed pages gains every file that's removed, and no other.

The compiler also checks that only src/main.stet and its parts can reach a file or the clock.

## What's only tested

Everything else is only tested, including these:
- Reading the notation is compared with a plain model on generated songs. So is the whole way from
  the text to the entrances, which covers each note's pitch and each interval's exact rating.
- Generated scores and pages are read back, for their notes, words, spotlights, figures, rulers and
  room for text. Chromium, if it's installed, prints two pages to measure a beat. Nothing else tests
  how a viewer shows them.
- One short sound is compared with a plain mix, and four are timed against their scores to within
  about 2 ms. The piano, the voices and the limit on a sound's length have tests of their own.
- The report, the captions, the messages and the exit codes are compared with examples, and so are
  the files from two runs of the same song.
- Tests show that a refused run changes nothing, that an allowed one saves every output, that the
  second look catches a song that has just appeared, and that only pages past the last are removed.
  They kill a run or fail the disk at each step in turn, and scripts try real links and pipes.
