// Cuts a part's notes to fit a page.
import ./pagination { Page }
import ./song { Note }

// As much of a note as lies between two breaks.
pub data Piece {
  index: Int,  // The whole note's place in its part.
  note: Note,
  is_tied_back: Bool,
  is_tied_on: Bool,
}

fn cut(index: Int, whole: Note, from: Int, to: Int) -> Piece {
  (start, end) = (max(whole.start, from), min(whole.end(), to))
  syllable = if start == whole.start { whole.syllable } else { none }
  Piece {
    index,
    note: Note { start, length: end - start, spelling: whole.spelling, syllable },
    is_tied_back: whole.start < start,
    is_tied_on: end < whole.end(),
  }
}

// What's sung in the ticks `from..to`.
fn between(part: [Note], from: Int, to: Int) -> List<Piece> {
  if from >= to { return [] }
  first = part.partition_point(note => note.end() <= from)
  after = part.partition_point(note => note.start < to)
  List.filled_by(after - first, offset => cut(first + offset, part[first + offset], from, to))
}

// A note is also cut where the singers carry on, or they would skip it with the repeated beats.
pub fn on_page(part: [Note], page: Page) -> List<Piece> {
  between(part, page.start, page.carry_on) + between(part, page.carry_on, page.end)
}
