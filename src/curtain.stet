// Brings the curtain down early, which leaves a shorter song to perform.
import ./song { Note, Song }

// A bar as the report numbers it, and as --curtain is given it.
pub data Bar { number: Int } where number >= 1

pub Bar is Shown {
  fn text(self) -> Text { "{@number}" }
}

pub Bar is FromText {
  misfit = "has to be a whole number from 1 up"

  fn read(text: Str) -> Bar? {
    digits = text.trim_prefix("+")
    if digits.is_empty() or not digits.bytes.all(byte => byte.is_digit()) { return none }

    // A number that's too large for an Int is past every song's last bar, as the largest Int is.
    number = digits.to_int() else Int.max_value()
    if number >= 1 { Bar { number } } else { none }
  }
}

pub table Misplaced | message: Str {
  past_last_bar     | "--curtain is past the song's last bar"
  before_first_note | "--curtain comes before the first note"
}

// Ends the song with this bar, where the first is 1. A cue that has been given keeps its whole
// line, since he never drops a note.
pub fn after_bar(written: Song, bar: Int) -> Song {
  require bar >= 1

  curtain = written.bar_ends.get(bar - 1) else fail Misplaced.past_last_bar
  begun = written.notes.filter(note => note.start < curtain)
  if begun.is_empty() { fail Misplaced.before_first_note }
  Song {
    ..written,
    notes: begun.map(note => Note { ..note, length: min(note.length, curtain - note.start) }),
    cues: written.cues.filter(cue => cue.start < curtain),
    bar_ends: copy written.bar_ends[..bar],
    curtain,
  }
}
