import ./helpers { staged }

test "each cue has its own place, reason and delay, at the song's tempo" {
  lines = write(staged("tempo: 80\n[? C ] E | . . [# D ]\n[@ EF ]")).lines().map(line => copy line)
  expect lines.filter(line => line.starts_with("Cue ")) == [
    "Cue 1, bar 1, beat 1: facing the wrong way, 1 beat (0.75 s) late.",
    "Cue 2, bar 2, beat 3: stuck in the door, 7 beats (5.25 s) late.",
    "Cue 3, bar 3, beat 1: giving way to a snail, 17 beats (12.75 s) late.",
  ]
  expect lines.has("The chorus sings for 6 beats (4.50 s).")
  expect lines.has("Notes due: 4. Notes sung: 4.")
}
