# Reviews

The owner has since settled every point below. README.md and NOTES.md say what holds today.

## 2027-01-06, at 22001fb, after `--curtain`

**No bug was found.**

### What was tried, on the built program
- The 24 given cases pass. The example with `--curtain 16`, its last bar, gives the same files as
  without, and the ticket's case 3 gives the shorter song's score and sound, byte for byte.
- About 3,000 random songs, each cut at a random bar, were compared with a separate model: the
  refusals, the entrances, and both staves, the spotlights and the figures as read back from the
  score and the pages. A score and two pages with an early curtain were looked at in Chromium.
- Odd BARs, and odd text: control characters, markup, CRLF, spaced hyphens, the largest seeds, a song
  that's cut short, and a score piped back in as a song.
- Outputs through links, hard links, pipes and `/./`, over the song, and inside the pages' folder. A
  folder with strange files in it, and six runs into one folder at once.
- 8,000 cues take 1.3 s as pages, and 17 minutes of sound take 26 s. Nothing clipped over the whole
  range of notes. The sound was measured for level and length, and not listened to.

### For the owner to decide
README.md or NOTES.md allows each of these, but each could hurt. All were seen. The worst is first.
1. **Any SVG counts as a score.** A drawing of your own saved as `class/page-009.svg` is removed
   without a word by `--pages class`, and `--score art.svg` replaces one. Should only this program's
   own pictures be replaced or removed?
2. **A failed run can leave two evenings side by side.** Save the example's score, sound and pages,
   and run again with `--curtain 2` and a mistyped folder for `--sound`. It exits with 2, but the
   score now has 2 bars, while the pages still have 16. The message doesn't say that the score was
   saved. Should it, or should nothing be saved?
3. **An early curtain removes the rest of the pages.** `--curtain 2 --pages class` leaves one of the
   example's four pages, as the ticket asks. Should the report say that three were removed?
4. **He sings what the class hasn't learned.** In `[? C D | E F | G A | B - ]` with `--curtain 1`, the
   chorus sings 2 notes and he sings 7. This is the open question in NOTES.md.
5. **A linked song is refused inside the pages' folder.** If `s.song` is a link to another folder,
   `perform s.song --pages .` exits with 2, and the message tells you to edit package.stet.
   `--pages class` works. Should a song that's only read be allowed?

A draft that begins with `RIFF` is still replaced by `--sound`, which you've already settled.

## 2027-01-06, at ec8a770, where the last review didn't look

**No bug was found.**

### What was tried, on the built program
- Pitch, as measured in the WAV. He sings all 63 spellings at the written pitch, to within 10 cents,
  on each vowel. The chorus sings each on the right semitone. At tempos 30, 104 and 240 he enters
  within 1 ms of the report, and sings all of his line. The piano dies away after an early curtain.
  The sound still hasn't been listened to.
- In Chromium: the highest and lowest notes, accidentals on half beats, ties, a cue on every beat,
  Hebrew and Arabic words, and the far end of a strip of 2,000 beats. A page was printed to PDF.
- About 1,400 characters and 15 scraps of markup, in a title and in a syllable. Every score and page
  was well-formed XML. About 40 odd songs, and the examples for 2,000 seeds, none of which is refused.
- About 40 odd commands: names that aren't UTF-8 or that look like options, `..`, a file for a folder,
  and full or closed streams.
- Signals in the middle of saving the sound, and a limit on the size of files. No file was left cut short.
- A note held for 40,000 beats, a cue of 60,000 notes, 5,000 bars of one beat, and a title of 100,000
  characters. None took over 3 s as a score and pages, of which there were up to 1,601.

### For the owner to decide
README.md or NOTES.md allows each of these. All were seen. The worst is first.
1. **A browser shrinks the pages unless you turn its margins off.** README.md says only to print them
   "at full size". Printed to PDF by Chromium, on A4 at a scale of 100%:

   | Layout | Margins | A beat is | Sheets for one page |
   |-|-|-|-|
   | portrait | default | 6.7 mm | 1 |
   | landscape | default | 9.3 mm | 2 |
   | landscape | none | 10.0 mm | 1 |

   The page still says "A centimetre is 1 beat", and in portrait its words are under 6 points. Should
   a page ask for its own paper and margins, or should README.md give the settings?
2. **Ctrl-C can leave two evenings side by side,** as a failed run can (point 2 above). Stop a long
   song while its sound is being made, and the new score stays beside the old sound and the old pages.
   A hidden, unfinished copy of the sound stays too, until that sound is next saved.
3. **A file that appears during a run is replaced.** A song that was saved as `new.wav`, a second into
   a run with `--sound new.wav`, was lost without a word. It takes a song with the sound's own name.
   One that was saved as `page-003.svg` was kept: the run exited with 2, but left pages 1 and 2 of the
   new song with page 4 of the old.
