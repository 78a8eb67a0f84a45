// How his notes differ from the chorus's, on both the strip and the pages.
import markup
import ./song { Note }
import ./stave { Stave }

const stem_length = 30

// Nobody carries his notes, so they have short stems. One that would pass `lowest` stops there,
// clear of the words.
pub fn stem_end(on: Stave, note: Note, lowest: Int) -> Int {
  min(on.y_of(note.spelling) + stem_length, lowest)
}

pub fn in_green(notes: [Html], words: [Html]) -> Html {
  """
    <g id="his-line" color="#2b7031">
    {notes}{words}</g>

    """
}
