// The example song, composed as in a musical dice game: the seed picks one of three tunes for each
// line. From the third line on, every bar follows the chords Bb, C, F, so any of them fits over any
// other. The signs never get shorter, so he can always reach his cues.
import random

data Line { words: Str, tunes: [Str; 3] }

const verse = [
  Line {
    words: "Here we come, all in a row,",
    tunes: ["F G A Bb | C' D' C' -", "F F A C' | D' D' C' -", "C F A -G | F G A -"],
  },
  Line {
    words: "Up from where the good things grow.",
    tunes: ["[? C' Bb A G | F C F - ]", "[? A G F E | D C F - ]", "[? F' E' D' C' | Bb A F - ]"],
  },
  Line {
    words: "Ev-ery one is in his place,",
    tunes: ["[~ D' C' C' A | Bb G A -", "[~ Bb C' A F | D E F -", "[~ D' E' F' C' | Bb G A -"],
  },
  Line {
    words: "With a clean and shin-ing face.",
    tunes: ["D' E' F' C' | Bb G F - ]", "Bb G A C' | D' E' F' - ]", "F G A -C' | D' C' A - ]"],
  },
  Line {
    words: "Sun and rain and frost and dew,",
    tunes: ["[# F' E' F' C' | D' C' A -", "[# D E F A | Bb G C' -", "[# D' C' A -F | Bb G A -"],
  },
  Line {
    words: "Each ar-rives when it is due.",
    tunes: ["Bb C' F' A | Bb G C' - ]", "F G A C' | D' E' F' - ]", "D' C' C' -A | Bb C' C' - ]"],
  },
  Line {
    words: "Now we bow, our song is done,",
    tunes: ["[& D E F A | Bb G A -", "[^ Bb G A F | F G A -", "[@ F G C' F | D E F -"],
  },
  Line {
    words: "All to-geth-er, ev-ery one.",
    tunes: ["D' E' F' C' | Bb G F - ]", "Bb C' A -F | G E F - ]", "F' E' F' A | Bb G F - ]"],
  },
]

// Returns the song in the notation.
pub fn compose(seed: Int) -> Text {
  var rng = random.new(seed), text = "title: The Punctual Harvest\ntempo: 104\nseed: {seed}\n"
  for line in verse {
    text.add("\n{line.tunes[rng.below(line.tunes.size)]}\nwords: {line.words}\n")
  }

  text
}
