// The stage manager's report, which says when he came in and why.
import printf
import ./captions
import ./measure
import ./page_names
import ./pagination { Page }
import ./performance { Performance }
import ./song { Song, ticks_per_beat }

// Names a tick's place in the written song, as in "bar 3, beat 1".
fn place(written: Song, tick: Int) -> Text {
  bars_before = written.bar_ends.partition_point(end => end <= tick)
  bar_start = if bars_before == 0 { 0 } else { written.bar_ends[bars_before - 1] }
  "bar {bars_before + 1}, beat {(tick - bar_start) / ticks_per_beat + 1}"
}

pub fn write(night: Performance) -> Text {
  written = night.song
  var text = "{printf.replace_control_chars(written.title)}\n"
  text.add("The chorus sings for {measure.describe(written.curtain, written.tempo)}.\n\n")
  for index, caption in captions.for_entrances(night) {
    entrance = night.entrances[index]
    cue = entrance.cue
    delay = measure.describe(entrance.start() - cue.start, written.tempo)
    text.add("Cue {index + 1}, {place(written, cue.start)}: {cue.sign.reason}, {delay} late.\n")
    text.add("  {caption}\n\n")
  }

  notes_due = written.cues.sum(cue => cue.notes.size)
  notes_sung = night.entrances.sum(entrance => entrance.notes.size)
  text + "{captions.for_ending(night)}\nNotes due: {notes_due}. Notes sung: {notes_sung}.\n"
}

// What's added to the report when there are pages.
pub fn list_pages(night: Performance, pages: [Page]) -> Text {
  var text = "\n"
  for at, page in pages {
    (first, last) = (page.start / ticks_per_beat + 1, page.end / ticks_per_beat)
    whole = page.whole_cues(night.entrances).map(index => "{index + 1}")
    cues = if whole.is_empty() { "none" } else { whole.join(", ") }
    text.add("Page {at + 1}: beats {first} to {last}. Cues: {cues}.\n")
  }

  text
}

// Tells of the old pages that had these names.
pub fn list_removed(names: [Text]) -> Text {
  "Old pages removed: {page_names.numbers_in(names).join(", ")}."
}
