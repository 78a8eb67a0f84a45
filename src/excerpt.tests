import ./helpers { Phrase, singable, staged, written_out }
import ./pagination

test "a held note is cut at each break, and keeps its syllable only at its start" {
  part = staged("C D - - - - - E\nwords: a long one").song.notes
  pieces = on_page(part, Page { start: 4, carry_on: 8, end: 12 })
  expect pieces.map(piece => (piece.index, piece.note.start, piece.note.length))
    == [(1, 4, 4), (1, 8, 4)]
  expect pieces.all(piece => piece.is_tied_back and piece.is_tied_on)
  expect pieces.all(piece => piece.note.syllable is none)

  [_, first] = on_page(part, Page { start: 0, carry_on: 0, end: 4 }) else panic("two notes begin")
  expect first.note.syllable?.text == "long" and first.is_tied_on and not first.is_tied_back
}

test "joining the pieces that aren't repeated gives each part back" (phrases: List<Phrase>) {
  night = staged(written_out(singable(phrases)))
  part = if each(false, true) { night.his_notes() } else { copy night.song.notes }
  var joined = List<Note>(), is_held = false
  for page in pagination.paginate(night) {
    for piece in on_page(part, page).filter(piece => piece.note.start >= page.carry_on) {
      expect piece.is_tied_back == is_held
      if is_held {
        joined[joined.size - 1].length += piece.note.length
      } else {
        joined.push(piece.note)
      }

      expect piece.index == joined.size - 1
      is_held = piece.is_tied_on
    }
  }

  expect joined == part and not is_held
}
