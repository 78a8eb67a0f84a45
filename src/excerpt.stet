// Cuts a part's notes to fit a page.
import ./pagination { Page }
import ./song { Note, is_melody }

// As much of a note as lies between two breaks.
pub data Piece {
  index: Int,  // The whole note's place in its part.
  note: Note,
  is_tied_back: Bool,
  is_tied_on: Bool,
}

// The piece is all of `whole` that lies in the ticks `from..to`.
spec fn is_piece_of(piece: Piece, whole: Note, from: Int, to: Int) -> Bool {
  piece.note.length > 0
    and piece.note.start == max(whole.start, from)
    and piece.note.start + piece.note.length == min(whole.start + whole.length, to)
    and piece.note.spelling == whole.spelling
    and piece.is_tied_back == (whole.start < from)
    and piece.is_tied_on == (to < whole.start + whole.length)
    and if piece.is_tied_back {
      piece.note.syllable is none
    } else {
      piece.note.syllable == whole.syllable
    }
}

// There's one piece for each note that's sung in the ticks `from..to`, in order, and no others.
spec fn is_excerpt(pieces: [Piece], part: [Note], from: Int, to: Int) -> Bool {
  every at, piece in pieces {
    piece.index == pieces[0].index + at
      and 0 <= piece.index < part.size
      and is_piece_of(piece, part[piece.index], from, to)
  }
    and every index, note in part {
      max(note.start, from) >= min(note.start + note.length, to)
        or (pieces.size > 0 and pieces[0].index <= index < pieces[0].index + pieces.size)
    }
}

fn cut(index: Int, whole: Note, from: Int, to: Int) -> Piece {
  (start, end) = (max(whole.start, from), min(whole.end(), to))
  syllable = if start == whole.start { whole.syllable } else { none }
  Piece {
    index,
    note: Note { start, length: end - start, spelling: whole.spelling, syllable },
    is_tied_back: whole.start < start,
    is_tied_on: end < whole.end(),
  }
}

// What's sung in the ticks `from..to`.
fn between(part: [Note], from: Int, to: Int) -> List<Piece> {
  claim if is_melody(part, 0, Int.max_value()) { is_excerpt(result, part, from, to) }

  if from >= to { return [] }
  first = part.partition_point(note => note.end() <= from)
  after = part.partition_point(note => note.start < to)
  List.filled_by(after - first, offset => cut(first + offset, part[first + offset], from, to))
}

// A note is also cut where the singers carry on, or they would skip it with the repeated beats.
pub fn on_page(part: [Note], page: Page) -> List<Piece> {
  // Skipping the repeated beats leaves just what's sung in the rest.
  claim if is_melody(part, 0, Int.max_value()) {
    is_excerpt(
      result.filter(piece => piece.note.start >= page.carry_on),
      part,
      page.carry_on,
      page.end,
    )
  }

  between(part, page.start, page.carry_on) + between(part, page.carry_on, page.end)
}
