// Judges how well his line would sound over the chorus.
import ./song { Note, Pitch, is_melody, ticks_per_beat }

// Thirds and sixths are what make a round sweet. A unison or an octave does no harm, but hides him.
table sweetness(semitones: Int) -> Int {
  3 or 4 or 8 or 9 => 6
  7                => 4
  5                => 2
  0                => 1
  2 or 10          => -5
  6                => -7
  else             => -9
}

// Thirds and sixths rate highest, then fifths, fourths and unisons, and all the rest count against.
claim sweetness(3) == sweetness(4) == sweetness(8) == sweetness(9)
claim sweetness(9) > sweetness(7) > sweetness(5) > sweetness(0) > 0
claim every semitones in [1, 2, 6, 10, 11] { sweetness(semitones) < 0 }

pub spec fn pitch_at(notes: [Note], tick: Int) -> Pitch? {
  notes.first_where(note => note.start <= tick < note.start + note.length)?.spelling.pitch()
}

spec fn tick_rating(chorus: [Note], his: Pitch, tick: Int) -> Int {
  theirs = pitch_at(chorus, tick) else return 0
  interval = sweetness((max(his, theirs) - min(his, theirs)) % 12)
  if tick % ticks_per_beat == 0 { 2 * interval } else { interval }
}

spec fn note_rating(chorus: [Note], his: Pitch, from: Int, to: Int) -> Int {
  range_list(from, to).sum(tick => tick_rating(chorus, his, tick))
}

// How well `line` harmonizes if it's late by `delay` ticks, in terms of the written notes alone.
pub spec fn rating(chorus: [Note], line: [Note], delay: Int) -> Int {
  line.sum(
    note => note_rating(
      chorus,
      note.spelling.pitch(),
      note.start + delay,
      note.start + note.length + delay,
    )
  )
}

// The list has the pitch at every tick of the melody.
pub spec fn spells_out(pitches: [Pitch?], notes: [Note]) -> Bool {
  is_melody(notes, 0, pitches.size)
    and every tick, pitch in pitches { pitch == pitch_at(notes, tick) }
}

// Returns the pitch that's sounding at each tick before `end`.
pub fn pitch_by_tick(notes: [Note], end: Int) -> List<Pitch?> {
  claim if is_melody(notes, 0, end) { spells_out(result, notes) }

  var pitches = List<Pitch?>.filled(end, none)
  for note in notes {
    for tick in note.start..min(note.end(), end) { pitches[tick] = note.spelling.pitch() }
  }

  pitches
}

// Adds up the sweetness of every tick in which both he and the chorus sing, if he sings `line` late
// by `delay` ticks. The first half of a beat counts double, since a clash that passes between beats
// is hardly noticed.
pub fn merit(chorus: [Pitch?], line: [Note], delay: Int) -> Int {
  claim every notes: List<Note> {
    if spells_out(chorus, notes) { result == rating(notes, line, delay) }
  }

  var total = 0
  for done, note in line {
    invariant every notes: List<Note> {
      if spells_out(chorus, notes) { total == rating(notes, line[..done], delay) }
    }

    spec before = total
    for tick in note.start + delay..min(note.end() + delay, chorus.size) {
      invariant every notes: List<Note> {
        if spells_out(chorus, notes) {
          total == before + note_rating(notes, note.spelling.pitch(), note.start + delay, tick)
        }
      }

      theirs = chorus[tick] else continue
      weight = if tick % ticks_per_beat == 0 { 2 } else { 1 }
      total += weight * sweetness((note.spelling.pitch() - theirs).abs() % 12)
    }
  }

  total
}
