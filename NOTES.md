# Notes

## Open questions
- **What if he is still singing one line when his next entrance is due?** He has one voice, drops
  nothing and keeps to each sign's range, so something has to give. The entrances are chosen
  together, so that an earlier one leaves room for the next. If no choice does, the song is refused,
  and the message names the signs that would fit.
- **What is "his line"?** It's taken to be the stretch of the chorus's tune that his cue encloses.
  The chorus sings it on time and he sings it late, which is what makes a round.
- **What is a "seeded example song"?** It's taken to be one that the program prints for a seed.

## Rules that must always hold
1. He never enters on time. He is always late by an amount that his sign allows.
2. He never drops, changes or hurries a note, even if he has to finish alone after the curtain.
3. He has one voice, so he finishes each line before he begins the next.
4. No other entrances that the signs allow would harmonize better.
5. The distance from a spotlight to the green figure is exactly the delay that I hear.
6. Every cue has a spotlight, and nobody is ever in it.
7. The same song always gives the same score and sound, and making them never overwrites my song.
