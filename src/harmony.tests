import ./notation

// The merit of the tune's first note, if he sings it one beat late.
fn merit_of_echo(tune: Str) -> Int {
  written = notation.read_song(tune)
  merit(pitch_by_tick(written.notes, written.curtain), written.notes[..1], ticks_per_beat)
}

test "a third beats a fifth, a unison, silence and a clash, in that order" {
  ranked = ["C E", "C G", "C F", "C C", "C .", "C D", "C F#", "C B"].map(merit_of_echo)
  expect ranked == [18, 12, 6, 3, 0, -15, -21, -27]
}

test "it doesn't matter who is on top, or by how many octaves" {
  expect merit_of_echo(each("E C", "C E'", "E' C,")) == merit_of_echo("C E")
}

test "a clash costs more on the beat than off it" {
  expect merit_of_echo("C DE") < merit_of_echo("C ED")
}

test "what he sings after the curtain counts for nothing" { expect merit_of_echo("C") == 0 }
