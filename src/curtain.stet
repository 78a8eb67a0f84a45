// Brings the curtain down early, which leaves a shorter song to perform.
part proofs/curtain

import ./song { Cue, Note, Song }
import ./song { is_cue_of, is_performable, is_sung_until, is_well_formed, shares_line }

// A bar as the report numbers it, and as --curtain is given it.
pub data Bar { number: Int } where number >= 1

pub Bar is Shown {
  fn text(self) -> Text { "{@number}" }
}

pub Bar is FromText {
  misfit = "has to be a whole number from 1 up"

  fn read(text: Str) -> Bar? {
    digits = text.trim_prefix("+")
    if digits.is_empty() or not digits.bytes.all(byte => byte.is_digit()) { return none }

    // A number that's too large for an Int is past every song's last bar, as the largest Int is.
    number = digits.to_int() else Int.max_value()
    if number >= 1 { Bar { number } } else { none }
  }
}

pub table Misplaced | message: Str {
  past_last_bar     | "--curtain is past the song's last bar"
  before_first_note | "--curtain comes before the first note"
}

// `sung` is the written tune as far as the curtain.
spec fn is_tune_until(sung: [Note], written: [Note], curtain: Int) -> Bool {
  sung.size <= written.size and every i, note in written {
    if i < sung.size { is_sung_until(sung[i], note, curtain) } else { curtain <= note.start }
  }
}

// Ends the song with this bar, where the first is 1. A cue that has been given keeps its whole
// line, since he never drops a note.
pub fn after_bar(written: Song, bar: Int) -> Song {
  proved require is_well_formed(written), bar >= 1

  // It's refused for just these two reasons.
  claim if bar > written.bar_ends.size {
    fails Misplaced.past_last_bar
  } else if every note in written.notes { written.bar_ends[bar - 1] <= note.start } {
    fails Misplaced.before_first_note
  } else {
    succeeds
  }

  claim if succeeds {
    result.curtain == written.bar_ends[bar - 1]
      and result.bar_ends == written.bar_ends[..bar]
      and (result.title, result.tempo, result.seed) == (written.title, written.tempo, written.seed)
  }

  // The chorus sings every note that begins before the curtain, and nothing else.
  claim if succeeds { is_tune_until(result.notes, written.notes, result.curtain) }

  // Just the cues before the curtain are given, and none of them loses anything from its line.
  claim if succeeds {
    result.cues == written.cues.filter(cue => cue.start < result.curtain)
  }

  // Nobody but him sings past the curtain, and he's never left answering a cue that nobody heard.
  claim if succeeds { is_performable(result) } by { short_song_is_performable(result, written) }

  // After the last bar, it changes nothing.
  claim if bar == written.bar_ends.size { succeeds and result == written }

  curtain = written.bar_ends.get(bar - 1) else fail Misplaced.past_last_bar
  begun = written.notes.filter(note => note.start < curtain)
  if begun.is_empty() { fail Misplaced.before_first_note }
  Song {
    ..written,
    notes: begun.map(note => Note { ..note, length: min(note.length, curtain - note.start) }),
    cues: written.cues.filter(cue => cue.start < curtain),
    bar_ends: copy written.bar_ends[..bar],
    curtain,
  }
}
