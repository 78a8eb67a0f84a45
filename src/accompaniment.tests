import ./helpers { Phrase, staged, written_out }

// The left hand's notes, each as its beat and its name.
fn bass_line(text: Str) -> Text {
  names = ["C", "C#", "D", "Eb", "E", "F", "F#", "G", "Ab", "A", "Bb", "B"]
  arrange(staged(text))
    .filter(strike => strike.pitch < lowest_treble)
    .map(strike => "{strike.start / 2}{names[strike.pitch % 12]}")
    .join(" ")
}

test "she finds the usual chords in any key" {
  expect bass_line("C C G G | A A G - | F F E E | D D C -") == "0C 4F 6C 8F 10C 12G 14C"
  expect bass_line("D D A A | B B A - | G G F# F# | E E D -") == "0D 4G 6D 8G 10D 12A 14D"
  expect bass_line("A C' E' C' | B G# A -") == "0A 4E 6A"
}

test "she changes a chord to suit him" {
  expect bass_line("A | C C C | C") == "0F 1C 4C"
  expect bass_line("[? A ] | C C C | C") == "0F 1F 2C 4C"
}

test "she plays in order, up to the curtain and no further" (phrases: List<Phrase>) {
  night = staged(written_out(phrases.map(phrase => Phrase { ..phrase, sign: :door })))
  strikes = arrange(night)
  expect strikes.map(strike => strike.start).is_sorted()
  expect strikes.all(strike => strike.length > 0)
  expect strikes.map(strike => strike.start + strike.length).max() == night.song.curtain
}
