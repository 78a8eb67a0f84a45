# Reviews

## 2027-01-06, at 22001fb, after `--curtain`

**No bug was found.**

### What was tried, on the built program
- The 24 given cases pass. The example with `--curtain 16`, its last bar, gives the same files as
  without, and the ticket's case 3 gives the shorter song's score and sound, byte for byte.
- About 3,000 random songs, each cut at a random bar, were compared with a separate model: the
  refusals, the entrances, and both staves, the spotlights and the figures as read back from the
  score and the pages. A score and two pages with an early curtain were looked at in Chromium.
- Odd BARs, and odd text: control characters, markup, CRLF, spaced hyphens, the largest seeds, a song
  that's cut short, and a score piped back in as a song.
- Outputs through links, hard links, pipes and `/./`, over the song, and inside the pages' folder. A
  folder with strange files in it, and six runs into one folder at once.
- 8,000 cues take 1.3 s as pages, and 17 minutes of sound take 26 s. Nothing clipped over the whole
  range of notes. The sound was measured for level and length, and not listened to.

### For the owner to decide
README.md or NOTES.md allows each of these, but each could hurt. All were seen. The worst is first.
1. **Any SVG counts as a score.** A drawing of your own saved as `class/page-009.svg` is removed
   without a word by `--pages class`, and `--score art.svg` replaces one. Should only this program's
   own pictures be replaced or removed?
2. **A failed run can leave two evenings side by side.** Save the example's score, sound and pages,
   and run again with `--curtain 2` and a mistyped folder for `--sound`. It exits with 2, but the
   score now has 2 bars, while the pages still have 16. The message doesn't say that the score was
   saved. Should it, or should nothing be saved?
3. **An early curtain removes the rest of the pages.** `--curtain 2 --pages class` leaves one of the
   example's four pages, as the ticket asks. Should the report say that three were removed?
4. **He sings what the class hasn't learned.** In `[? C D | E F | G A | B - ]` with `--curtain 1`, the
   chorus sings 2 notes and he sings 7. This is the open question in NOTES.md.
5. **A linked song is refused inside the pages' folder.** If `s.song` is a link to another folder,
   `perform s.song --pages .` exits with 2, and the message tells you to edit package.stet.
   `--pages class` works. Should a song that's only read be allowed?

A draft that begins with `RIFF` is still replaced by `--sound`, which you've already settled.
