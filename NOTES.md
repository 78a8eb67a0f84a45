# Notes

## Open questions
None.

## Rules that must always hold
1. He never enters on time. He is always late by an amount that his sign allows.
2. He never drops, changes or hurries a note, even if he has to finish alone after the curtain.
3. He has one voice, so he finishes each line before he begins the next. A song is only refused for
   its cues if he can't, and never for a cue that isn't given.
4. No other entrances that the signs allow would harmonize better in total, so an earlier one may
   give way to leave room for the next.
5. Every cue that's given has a spotlight, and nobody is ever in it. The distance from there to the
   green figure is exactly the delay that I hear. The two are together on exactly one page, a
   centimetre apart for each beat that he's late.
6. A musician who reads the score, or sings through the pages and skips the shaded beats, sings every
   note that I hear, once, in both parts.
7. The report, the score, the sound and the pages all tell of the same evening.
8. The same song always gives the same outputs. Moving a `]` past whole beats of rest changes
   nothing, and nor does giving the song's last bar for `--curtain`.
9. No run changes or removes a song of mine, whichever song I'm performing and however I feed it in.
   One that's refused, or stopped while its sound is being made, also leaves my score, sound and
   pages as they were.
10. The report names every page that was removed, and no other.

## Other rules

### The song and the sound
- A note can't be held across either end of a cue. A song needs a note, but needn't have a cue.
- A hyphen at the start of a line of words, or after `_`, is ignored. One after a line's last
  syllable is printed, so that a word can carry on in the next line.
- He is late by whole beats, and sings at the written pitch.
- Harmony is rated against the chorus, half a beat at a time. Thirds and sixths rate highest, then
  fifths, fourths and unisons. Singing alone is neutral, and seconds, sevenths and tritones count
  against. The first half of a beat counts double.
- The piano picks its chords to suit both voices, and stops at the curtain.
- He is heard to the right, and everyone else in the middle. The recording ends 1.5 seconds after the
  curtain or the last beat in which he sings, whichever is later.
- Half a beat is rounded to whole frames, which moves the tempo by less than one part in ten thousand.

### The score and the pages
- A beat is 88 units. A syllable that may be too wide for its place is squeezed, and its note never moves.
- Every sharp and flat is written, even on a tied note. So is a natural whenever the last note on that
  line or space had one, even in an earlier bar.
- If he enters exactly at a later cue, he is drawn in front of its spotlight, outside the light.
- What detained him is drawn between the spotlight and him, unless every beat there is taken.
- On a page, all text is at least 8 points, stays 10 mm inside the edges and covers no other text. A
  long title is set smaller, and then squeezed. If there are too many cues for the usual layout, each
  ruler and caption takes one line, and a ruler gives only the beats.
- Both of a page's staves have the chorus's bars. A bar that began on an earlier page has its number
  in brackets. There are no bars after the curtain.
- A note that's held past the end of the shaded beats is written again there, tied.

### Files and refusals
- A run with several faults is refused for the first of these:
  1. A BAR that isn't a whole number from 1 up.
  2. A mistake anywhere in the notation.
  3. A curtain that's past the last bar or before the first note.
  4. A cue that he's too busy for.
  5. A score, and then a sound, that would replace the song that's being performed.
  6. A score, and then a sound, that would replace a file of another kind.
  7. A score that can't be saved, as when its folder is missing, unless the pages are refused too.
  8. A sound that has the score's name, and then one that's too long.
  9. Pages that would replace the song, then another output, and then a file that isn't a score.
  10. A sound that can't be saved.
- A file that can't be read is neither replaced nor removed. Under a page's name, a link, a folder or
  a pipe isn't a score, and is never removed.
- Only a name that a page could be given is a page's, so page-000.svg, page-7.svg and page-0007.svg
  aren't.
- If the pages' folder exists, a link into a folder that I may not enter gets the same message as one
  that leads out of the pages' folder, since both are just denied.
- An output may be in the pages' new folder, or in a folder above it that's made with it, if its path
  spells that folder as `--pages` does.
- If a run fails before it saves a page, the pages' new folder is removed again if it's empty. Any
  folders that were made above it stay.
- A run that fails after saving a file, even at printing its report, adds
  `. Already saved: "h.wav", "h.svg".` to its message, and then `Old pages removed: 2.` if any were.
  It names each page's file, and no pipe or device.
