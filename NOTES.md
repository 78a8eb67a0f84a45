# Notes

## Open questions
- **Should `--sound` look further than `RIFF`?** It doesn't, as the owner asked. No song that can be
  performed begins with `RIFF` or `<svg`, but a draft whose first line is `RIFF FOR THE LEEKS` would
  be replaced. The alternative is to ask for `WAVE` at its place in the header too.

## Rules that must always hold
1. He never enters on time. He is always late by an amount that his sign allows.
2. He never drops, changes or hurries a note, even if he has to finish alone after the curtain.
3. He has one voice, so he finishes each line before he begins the next. A song is only refused for
   its cues if he can't.
4. No other entrances that the signs allow would harmonize better in total.
5. The distance from a spotlight to the green figure is exactly the delay that I hear.
6. Every cue has a spotlight, and nobody is ever in it.
7. The same song always gives the same score and sound.
8. A musician who reads the score sings the notes that I hear.
9. Making a score or a sound never changes a song of mine, whichever song I'm performing and however
   I feed it in.
10. Moving a `]` past whole beats of rest changes nothing that I see or hear.

## Other rules
- His line is the stretch of the chorus's tune in the brackets. The chorus sings it on time and he
  sings it late, which is what makes a round.
- The entrances are chosen together, for the best total, so an earlier one may give way to leave
  room for the next. A song that one voice can't sing is refused.
- The seeded example is the song that's printed for a seed.
- He is late by whole beats, and sings at the written pitch.
- Harmony is rated against the chorus, half a beat at a time. Thirds and sixths rate highest, then
  fifths, fourths and unisons. Singing alone is neutral, and seconds, sevenths and tritones count
  against. The first half of a beat counts double. Of equally good entrances, he takes the soonest.
- A hyphen at the start of a line of words, or after `_`, is ignored. One after a line's last
  syllable is printed, so that a word can carry on in the next line.
- A note can't be held across either end of a cue. A song needs a note, but needn't have a cue.
- The piano picks its chords to suit both voices, and stops at the curtain.
- In the sound, he is to the right and everyone else is in the middle. The recording ends 1.5
  seconds after the curtain or his last line, whichever is later.
- A beat is 88 units on the score. In the sound, half a beat is rounded to whole frames, which
  moves the tempo by less than one part in ten thousand.
- The score writes every sharp and flat, and a natural whenever the last note on that line or space
  had one, even in an earlier bar.
- A syllable that may be too wide for its place on the score is squeezed. Its note never moves.
- If he enters exactly at a later cue, he is drawn in front of its spotlight, outside the light.
- What detained him is drawn between the spotlight and him, unless every beat there is taken.
- If both outputs are refused, the message is about one that holds the song that's being performed,
  or else about the score. An existing file that can't be read isn't replaced.
- The score is saved before the sound, and stays if the sound can't be saved.
- A song that's too long for a WAV file, at about six and three quarter hours, can still have a
  score and a report.
