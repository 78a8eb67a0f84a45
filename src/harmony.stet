// Judges how well his line would sound over the chorus.
import ./song { Note, Pitch, ticks_per_beat }

// Thirds and sixths are what make a round sweet. A unison or an octave does no harm, but hides him.
table sweetness(semitones: Int) -> Int {
  3 or 4 or 8 or 9 => 6
  7                => 4
  5                => 2
  0                => 1
  2 or 10          => -5
  6                => -7
  else             => -9
}

// Returns the pitch that's sounding at each tick before `end`.
pub fn pitch_by_tick(notes: [Note], end: Int) -> List<Pitch?> {
  var pitches = List<Pitch?>.filled(end, none)
  for note in notes {
    for tick in note.start..min(note.end(), end) { pitches[tick] = note.spelling.pitch() }
  }

  pitches
}

// Adds up the sweetness of every tick in which both he and the chorus sing, if he sings `line` late
// by `delay` ticks. The first half of a beat counts double, since a clash that passes between beats
// is hardly noticed.
pub fn merit(chorus: [Pitch?], line: [Note], delay: Int) -> Int {
  var total = 0
  for note in line {
    for tick in note.start + delay..min(note.end() + delay, chorus.size) {
      theirs = chorus[tick] else continue
      weight = if tick % ticks_per_beat == 0 { 2 } else { 1 }
      total += weight * sweetness((note.spelling.pitch() - theirs).abs() % 12)
    }
  }

  total
}
