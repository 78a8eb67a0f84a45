# Notes

## Open questions
None.

## Rules that must always hold
1. He never enters on time. He is always late by an amount that his sign allows.
2. He never drops, changes or hurries a note, even if he has to finish alone after the curtain.
3. He has one voice, so he finishes each line before he begins the next. A song is only refused for
   its cues if he can't, and never for a cue that isn't given.
4. No other entrances that the signs allow would harmonize better in total.
5. The distance from a spotlight to the green figure is exactly the delay that I hear.
6. Every cue that's given has a spotlight, and nobody is ever in it.
7. The same song always gives the same score and sound.
8. A musician who reads the score sings the notes that I hear.
9. Making a score, a sound or pages never changes or removes a song of mine, whichever song I'm
   performing and however I feed it in.
10. Moving a `]` past whole beats of rest changes nothing that I see or hear.
11. Each cue's spotlight and figure are together on exactly one page, a centimetre apart for each
    beat that he's late.
12. Singing through the pages and skipping the shaded beats gives every note that I hear, once, in
    both parts.
13. The report, the score, the sound and the pages all tell of the same evening.
14. With the song's last bar for `--curtain`, everything is exactly as it is without it.
15. A run that's refused, or stopped while its sound is being made, leaves my score, sound, pages and
    songs as they were.
16. The report names every page that was removed, and no other.

## Other rules
- His line is the stretch of the written tune in the brackets. The chorus sings it on time, as far
  as the curtain, and he sings it late, which is what makes a round.
- `--curtain BAR` ends the chorus and the piano with that bar, and the chorus lets go of a note that
  it's holding. A cue is given only if its first note comes before then. The entrances, the piano's
  key and its chords are chosen from what's sung that evening.
- If the curtain falls in the middle of a cue, he sings all of its line. So he may sing notes that
  the chorus never reached, and he holds one that they let go.
- A BAR that isn't a whole number from 1 up is refused first. Then comes a mistake anywhere in the
  notation, then a curtain that's past the last bar or before the first note, then a cue that he's
  too busy for, and then the outputs.
- The entrances are chosen together, for the best total, so an earlier one may give way to leave
  room for the next. A song that one voice can't sing is refused.
- The seeded example is the song that's printed for a seed.
- He is late by whole beats, and sings at the written pitch.
- Harmony is rated against the chorus, half a beat at a time. Thirds and sixths rate highest, then
  fifths, fourths and unisons. Singing alone is neutral, and seconds, sevenths and tritones count
  against. The first half of a beat counts double. Of equally good entrances, he takes the soonest.
- A hyphen at the start of a line of words, or after `_`, is ignored. One after a line's last
  syllable is printed, so that a word can carry on in the next line.
- A note can't be held across either end of a cue. A song needs a note, but needn't have a cue.
- The piano picks its chords to suit both voices, and stops at the curtain.
- In the sound, he is to the right and everyone else is in the middle. The recording ends 1.5
  seconds after the curtain or his last line, whichever is later.
- A beat is 88 units on the score. In the sound, half a beat is rounded to whole frames, which
  moves the tempo by less than one part in ten thousand.
- The score writes every sharp and flat, and a natural whenever the last note on that line or space
  had one, even in an earlier bar.
- A syllable that may be too wide for its place on the score is squeezed. Its note never moves.
- If he enters exactly at a later cue, he is drawn in front of its spotlight, outside the light.
- What detained him is drawn between the spotlight and him, unless every beat there is taken.
- On a page, all text is at least 8 points, stays 10 mm inside the edges and covers no other text. A
  long title is set smaller, and then squeezed.
- Both of a page's staves have the chorus's bars. A bar that began on an earlier page has its number
  in brackets. There are no bars after the curtain.
- A note that's held past the end of the shaded beats is written again there, tied. A tied note
  repeats its accidental.
- On a page with too many cues for the usual layout, each ruler and caption takes one line, and a
  ruler gives only the beats.
- `--sound` looks no further than `RIFF`, so a draft that begins with those letters is replaced.
- If the score and the sound are both refused, the message is about one that holds the song that's
  being performed, or else about the score. An existing file that can't be read isn't replaced.
- If the pages are refused for several reasons, the song comes first, then another output, and then
  a file that isn't a score. A page never follows a link, so a link under a page's name isn't a
  score, and nor is a folder or a pipe.
- Only a name that a page could be given is a page's, so page-000.svg, page-7.svg and page-0007.svg
  aren't. An old page that can't be read isn't removed, and nor is a link.
- No link may lead out of the pages' folder, even if it's the song or another output. If that folder
  exists, a link into a folder that I may not enter gets the same message, since both are just denied.
- An output may be in the pages' new folder, or in a folder above it that's made with it, if its path
  spells that folder as `--pages` does.
- If a run fails before it saves a page, the pages' new folder is removed again if it's empty. Any
  folders that were made above it stay.
- A run that fails after saving a file, even at printing its report, adds
  `. Already saved: "h.wav", "h.svg".` to its message, and then `Old pages removed: 2.` if any were.
  It names each page's file, and no pipe or device.
- A song that's too long for a WAV file, at about six and three quarter hours, can still have a
  score and a report.
