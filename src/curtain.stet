// Brings the curtain down early, which leaves a shorter song to perform.
import ./song { Note, Song }

pub table Misplaced | message: Str {
  past_last_bar     | "--curtain is past the song's last bar"
  before_first_note | "--curtain comes before the first note"
}

// Ends the song with this bar, where the first is 1. A cue that has been given keeps its whole
// line, since he never drops a note.
pub fn after_bar(written: Song, bar: Int) -> Song {
  require bar >= 1

  curtain = written.bar_ends.get(bar - 1) else fail Misplaced.past_last_bar
  begun = written.notes.filter(note => note.start < curtain)
  if begun.is_empty() { fail Misplaced.before_first_note }
  Song {
    ..written,
    notes: begun.map(note => Note { ..note, length: min(note.length, curtain - note.start) }),
    cues: written.cues.filter(cue => cue.start < curtain),
    bar_ends: copy written.bar_ends[..bar],
    curtain,
  }
}
