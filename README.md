# Round for Late Broccoli

Write a school play's song, mark the broccoli's cues, and say what detains him each time. The
chorus sings on time. He sings each of his lines whole, late, at the entrance that harmonizes best,
and finishes after the curtain if he has to. You get the round as a woodblock score (SVG) and as
sound (WAV), with the stage manager's report.

Build it with `stet build -o broccoli`, and then:

    ./broccoli example > harvest.song
    ./broccoli perform harvest.song --score harvest.svg --sound harvest.wav
    ./broccoli example --seed 7 | ./broccoli perform - --sound seven.wav
    ./broccoli perform songs/lament.song --score lament.svg
    ./broccoli signs

The score is one long strip, so open it in a browser and scroll to the right. A mistake in a song
exits with 1, and trouble with a file or an option exits with 2.

## The notation

    title: Are You Coming
    tempo: 112
    seed: 3

    # He is stuck in the door for the first four bars.
    [# C D E C | C D E C | E F G - | E F G - ]
    words: Are you com-ing, are you com-ing, Broc-co-li, Broc-co-li?
    GA GF E C | GA GF E C | C G, C - | C G, C -

| Write | For |
|-|-|
| `C` `F#` `Bb` | A note of one beat, in the octave from middle C. There are no key signatures. |
| `C'` `G,` | A note an octave up, or an octave down. |
| `-` and `.` | Holding the last note for another beat, and a beat's rest. |
| `CD` `-E` `.G` | Two halves of a beat. |
| `\|` | A bar line. The end of a line is one too, and a bar can have any length. |
| `[~ … ]` | A cue, with its sign. What it encloses is his line, which has to begin with a note. |
| `words:` | A syllable for each note of the line above, or `_` for a note that has none. Optional. |
| `title:` `tempo:` `seed:` | Optional. The tempo is from 30 to 240, and 104 if it's left out. The seed picks the vegetables, the captions and how the piano is out of tune. |
| `#` at the start of a line | A comment. |

| Sign | He is | Beats late |
|-|-|-|
| `[?` | facing the wrong way | 1 to 3 |
| `[~` | waving to his grandmother | 4 to 6 |
| `[#` | stuck in the door | 7 to 9 |
| `[&` | tying his shoelace | 10 to 12 |
| `[^` | mistaken for a tree | 13 to 16 |
| `[@` | giving way to a snail | 17 to 24 |

He has one voice. If a short excuse comes so soon after a long one that he must still be singing,
the song is refused, and the message says which signs would fit.

## What's proved, and what's tested

**Proved,** for any song once it has been read:
- No two signs share any lateness. Each cue gets one entrance, which is never on time, and is
  within its sign's range.
- An entrance has every note of its cue, with the same pitch, length and syllable, and all are
  equally late. Each line ends before the next begins, and by the end of the performance.
- Given a harmony rating for each possible entrance, and the gaps between the cues, no allowed
  choice of entrances has a higher total than the chosen one. The search only gives up if no choice
  is allowed.
- The scale for distance on the score and the scale for time in the sound are in exact proportion.

**Only tested:** reading the notation, the harmony ratings themselves, the piano's chords, and
everything about drawing and mixing. That includes keeping the spotlights empty, and putting every
note in the files at its place on those scales: one script measures a saved score against its saved
sound, note by note. That the same song gives the same files is tested too.

**Checked at run time:** that the sound fits in a WAV file, and that no output overwrites the song.
