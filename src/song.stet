// A song as it's written. Time is counted in ticks from the first beat.
import ./signs { Sign }

// A beat can be split in two and no further.
pub const ticks_per_beat = 2

// A MIDI note number. The notation reaches from Cb, to B#' and no further.
pub type Pitch = Int where 47 <= it <= 84

// In beats a minute.
pub type Tempo = Int where 30 <= it <= 240

pub table Letter | semitones: Int {
  c              | 0
  d              | 2
  e              | 4
  f              | 5
  g              | 7
  a              | 9
  b              | 11
}

pub table Accidental | semitones: Int {
  flat               | -1
  natural            | 0
  sharp              | 1
}

// Counted from the octave of middle C.
pub type Octave = Int where -1 <= it <= 1

// A pitch as it's spelled. F# and Gb sound the same, but stand on different lines of the stave.
pub data Spelling { letter: Letter, accidental: Accidental = :natural, octave: Octave = 0 }

pub fn Spelling.pitch(self) -> Pitch {
  60 + 12 * @octave + @letter.semitones + @accidental.semitones
}

pub data Syllable { text: Text, ends_word: Bool }

pub data Note { start: Int, length: Int, spelling: Spelling, syllable: Syllable? = none }

pub fn Note.end(self) -> Int { @start + @length }

// A stretch of the tune that the broccoli is supposed to sing along with the chorus.
pub data Cue {
  sign: Sign,
  start: Int,
  end: Int,  // The end of the last beat in which he sings, whatever rests come before the ].
  notes: List<Note>,  // His line, at the times when the chorus sings it.
  line_number: Int,
}

pub data Song {
  title: Text = "A Song for Vegetables",
  tempo: Tempo = 104,
  seed: Int = 1,
  notes: List<Note> = [],    // The chorus's tune, in order.
  cues: List<Cue> = [],      // In order, and never overlapping.
  bar_ends: List<Int> = [],  // In order. The last one is the curtain.
  curtain: Int = 0,          // When the tune ends.
}

// One voice can sing these notes, in this order, between the ticks `from` and `to`.
pub spec fn is_melody(notes: [Note], from: Int, to: Int) -> Bool {
  every note in notes { from <= note.start < note.start + note.length <= to }
    and every later in 0..notes.size {
      every earlier in 0..later {
        notes[earlier].start + notes[earlier].length <= notes[later].start
      }
    }
}

// `end` is the end of the last beat in which any of the melody is sung.
pub spec fn ends_with_last_beat_of(notes: [Note], end: Int) -> Bool {
  last = notes.last() else return false
  end % ticks_per_beat == 0 and end - ticks_per_beat < last.start + last.length <= end
}

// His line is just the chorus's notes between the cue's start and end. It begins with a note on a
// beat, and ends with the last beat in which he sings.
pub spec fn is_cue_of(cue: Cue, chorus: [Note]) -> Bool {
  cue.notes == chorus.filter(note => cue.start <= note.start < cue.end)
    and is_melody(cue.notes, cue.start, cue.end)
    and cue.notes.size > 0
    and cue.notes[0].start == cue.start
    and cue.start % ticks_per_beat == 0
    and ends_with_last_beat_of(cue.notes, cue.end)
}

// Every song that the notation gives is like this.
pub spec fn is_well_formed(written: Song) -> Bool {
  written.notes.size > 0
    and is_melody(written.notes, 0, written.curtain)
    and every cue in written.cues {
      0 <= cue.start < cue.end <= written.curtain and is_cue_of(cue, written.notes)
    }
    and every i in 1..written.cues.size { written.cues[i - 1].end <= written.cues[i].start }
}

expect Spelling { letter: :a }.pitch() == 69
expect Spelling { letter: :c, accidental: :flat, octave: -1 }.pitch() == 47
expect Spelling { letter: :b, accidental: :sharp, octave: 1 }.pitch() == 84
