// A song as it's written, or as far as an early curtain. Time is counted in ticks from the first
// beat.
import ./signs { Sign }

// A beat can be split in two and no further.
pub const ticks_per_beat = 2

// A MIDI note number. The notation reaches from Cb, to B#' and no further.
pub type Pitch = Int where 47 <= it <= 84

// In beats a minute.
pub type Tempo = Int where 30 <= it <= 240

pub table Letter | semitones: Int {
  c              | 0
  d              | 2
  e              | 4
  f              | 5
  g              | 7
  a              | 9
  b              | 11
}

pub table Accidental | semitones: Int {
  flat               | -1
  natural            | 0
  sharp              | 1
}

// Counted from the octave of middle C.
pub type Octave = Int where -1 <= it <= 1

// A pitch as it's spelled. F# and Gb sound the same, but stand on different lines of the stave.
pub data Spelling { letter: Letter, accidental: Accidental = :natural, octave: Octave = 0 }

pub fn Spelling.pitch(self) -> Pitch {
  60 + 12 * @octave + @letter.semitones + @accidental.semitones
}

pub data Syllable { text: Text, ends_word: Bool }

pub data Note { start: Int, length: Int, spelling: Spelling, syllable: Syllable? = none }

pub fn Note.end(self) -> Int { @start + @length }

// A stretch of the tune that the broccoli is supposed to sing along with the chorus.
pub data Cue {
  sign: Sign,
  start: Int,
  end: Int,  // The end of the last beat in which he sings, whatever rests come before the ].
  notes: List<Note>,  // His line at its written times, even past an early curtain.
  line_number: Int,
}

pub data Song {
  title: Text = "A Song for Vegetables",
  tempo: Tempo = 104,
  seed: Int = 1,
  notes: List<Note> = [],    // The chorus's tune, in order.
  cues: List<Cue> = [],      // In order, and never overlapping.
  bar_ends: List<Int> = [],  // In order. The last one is the curtain.
  curtain: Int = 0,          // When the tune ends.
}

// One voice can sing these notes, in this order, between the ticks `from` and `to`.
pub spec fn is_melody(notes: [Note], from: Int, to: Int) -> Bool {
  every note in notes { from <= note.start < note.start + note.length <= to }
    and every later in 0..notes.size {
      every earlier in 0..later {
        notes[earlier].start + notes[earlier].length <= notes[later].start
      }
    }
}

// `end` is the end of the last beat in which any of the melody is sung.
pub spec fn ends_with_last_beat_of(notes: [Note], end: Int) -> Bool {
  last = notes.last() else return false
  end % ticks_per_beat == 0 and end - ticks_per_beat < last.start + last.length <= end
}

// His line begins with a note on a beat, and ends with the last beat in which he sings.
pub spec fn has_line(cue: Cue) -> Bool {
  is_melody(cue.notes, cue.start, cue.end)
    and cue.notes.size > 0
    and cue.notes[0].start == cue.start
    and cue.start % ticks_per_beat == 0
    and ends_with_last_beat_of(cue.notes, cue.end)
}

// His line is just the written notes between the cue's start and end.
pub spec fn is_cue_of(cue: Cue, tune: [Note]) -> Bool {
  cue.notes == tune.filter(note => cue.start <= note.start < cue.end) and has_line(cue)
}

// Every song that the notation gives is like this.
pub spec fn is_well_formed(written: Song) -> Bool {
  written.notes.size > 0
    and is_melody(written.notes, 0, written.curtain)
    and written.bar_ends.last() == written.curtain
    and every cue in written.cues {
      0 <= cue.start < cue.end <= written.curtain and is_cue_of(cue, written.notes)
    }
    and every i in 1..written.cues.size { written.cues[i - 1].end <= written.cues[i].start }
}

// This is the written note, unchanged apart from being let go if it's still held at the curtain.
pub spec fn is_sung_until(sung: Note, written: Note, curtain: Int) -> Bool {
  sung.start == written.start < curtain
    and sung.start + sung.length == min(written.start + written.length, curtain)
    and sung.spelling == written.spelling
    and sung.syllable == written.syllable
}

// From the cue's start to its end, the chorus sings just his line, as far as the curtain.
pub spec fn shares_line(cue: Cue, chorus: [Note], curtain: Int) -> Bool {
  every his in cue.notes {
    if his.start < curtain {
      any theirs in chorus { is_sung_until(theirs, his, curtain) }
    }
  }
    and every theirs in chorus {
      if cue.start <= theirs.start < cue.end {
        any his in cue.notes { is_sung_until(theirs, his, curtain) }
      }
    }
}

// Every song that's performed is like this. An early curtain may fall in the middle of a cue.
pub spec fn is_performable(tune: Song) -> Bool {
  tune.notes.size > 0
    and is_melody(tune.notes, 0, tune.curtain)
    and every cue in tune.cues {
      0 <= cue.start < min(cue.end, tune.curtain)
        and has_line(cue)
        and shares_line(cue, tune.notes, tune.curtain)
    }
    and every i in 1..tune.cues.size { tune.cues[i - 1].end <= tune.cues[i].start }
}

pub proof fn whole_song_is_performable(written: Song) {
  require is_well_formed(written)
  claim is_performable(written)
}

expect Spelling { letter: :a }.pitch() == 69
expect Spelling { letter: :c, accidental: :flat, octave: -1 }.pitch() == 47
expect Spelling { letter: :b, accidental: :sharp, octave: 1 }.pitch() == 84
