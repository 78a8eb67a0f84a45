// A page's two staves: the procession's above the stage, and his own below it.
import markup
import ./excerpt { Piece }
import ./his_line
import ./page_lettering { Style }
import ./measure { x_of }
import ./pagination { Page }
import ./paper { left, right, x_on }
import ./procession { Vegetable, chorus_stave }
import ./song { Accidental, Note, Song }
import ./stave { Stave }

// These are measured down from the top of his part. They aren't the strip's, since a page has bar
// numbers above his stave and larger words below it.
const his_stave_bottom = 106
const his_words_baseline = 185
const his_lowest_stem = his_words_baseline - 19
pub const his_height = 192

// A bar's number is this far above the bottom line, which clears the highest note.
const number_height = 85

// Unlike the strip's, a page's curtain hangs below the stave, so that a page which is all after the
// curtain still has both staves.
const curtain_top = 256

// All that one voice sings. The accidentals are chosen for the whole part, so they're right for a
// singer who has come from the page before, whatever beats are skipped.
pub type Part { notes: List<Note>, accidentals: List<Accidental?> }

pub fn Part.new(take notes: List<Note>) -> Part {
  accidentals = stave.accidentals(notes)
  Part { notes, accidentals }
}

// What to write at each bar that begins on the page, and at the one that's under way as it starts.
fn bar_names(written: Song, page: Page) -> List<(Int, Text)> {
  var names = List<(Int, Text)>(), tick = page.start
  for bar in written.bar_ends.partition_point(end => end <= page.start)..written.bar_ends.size {
    if tick >= page.end { return names }
    begins_here = tick == if bar == 0 { 0 } else { written.bar_ends[bar - 1] }
    names.push((tick, if begins_here { "{bar + 1}" } else { "({bar + 1})" }))
    tick = written.bar_ends[bar]
  }

  // This is wider than a beat, so it keeps clear of the mark for carrying on.
  if tick < page.end { names.push((max(tick, page.carry_on), "after the curtain")) }
  names
}

// A red line with an arrow, which stands where a bar line would.
fn carry_on_mark(on: Stave, page: Page) -> Html {
  (x, y) = (stave.bar_line_x(page.carry_on - page.start), on.bottom - number_height - 20)
  "<path class='carry-on' d='M{x},{on.bottom + 56} V{y} L{x + 16},{y + 11} L{x},{y + 22}'></path>\n"
}

// Shades the beats that the page repeats, between the heights `from` and `to`.
pub fn shade(page: Page, from: Int, to: Int) -> Html {
  if not page.repeats() { return "" }
  (x, until) = (stave.bar_line_x(0), stave.bar_line_x(page.carry_on - page.start))
  "<rect class='shade' x='{x}' y='{from}' width='{until - x}' height='{to - from}'></rect>\n"
}

// Draws the stave with its clef, its bar lines and their numbers, and any mark for carrying on.
fn ruled(on: Stave, written: Song, page: Page) -> Html {
  var parts: List<Html> = [on.lines(left, stave.end_x(page.end - page.start))]
  for end in written.bar_ends[written.bar_ends.partition_point(end => end <= page.start)..] {
    if end > page.end { break }
    parts.push(on.bar_line(end - page.start))
  }

  names = bar_names(written, page)
  for at, (tick, name) in names {
    x = x_on(page, tick) - 8
    until = if names.get(at + 1) is some((next, _)) { x_on(page, next) - 36 } else { right - 8 }
    parts.push(Style.bar_number.set(name, x, on.bottom - number_height, until - x))
  }

  if page.repeats() { parts.push(carry_on_mark(on, page)) }
  Html.join(parts)
}

// Arches over the notes at height `y`.
fn tie(from: Int, to: Int, y: Int) -> Html {
  middle = (from + to) / 2
  "<path class='tie' d='M{from},{y - 10} Q{middle},{y - 32} {to},{y - 10} Q{middle},{y - 25} {from},{y - 10}Z'></path>\n"
}

// The piece's note, at its time on the page.
fn placed(piece: Piece, page: Page) -> Note {
  Note { ..piece.note, start: piece.note.start - page.start }
}

// A tie within the page is drawn by the piece before it.
fn Part.draw_piece(self, piece: Piece, page: Page, on: Stave, stem_end: Int) -> Html {
  note = placed(piece, page)
  (x, y) = (x_of(note.start), on.y_of(note.spelling))
  var parts: List<Html> = [on.note(note, @accidentals[piece.index], stem_end)]
  if piece.is_tied_back and note.start == 0 { parts.push(tie(x - 80, x - 2, y)) }
  if piece.is_tied_on { parts.push(tie(x + 2, x_of(note.end()) - 2, y)) }
  Html.join(parts)
}

fn words(pieces: [Piece], page: Page, y: Int, until: Int) -> List<Html> {
  places = stave.word_places(pieces.map(piece => placed(piece, page)), left, until)
  places.map(place => Style.syllable.set(place.text, place.x, y, place.room))
}

// Draws the procession down to `bottom`. `company` has a vegetable for each of the part's notes.
pub fn chorus(written: Song, part: Part, company: [Vegetable], page: Page, bottom: Int) -> Html {
  has_curtain = written.curtain <= page.end
  edge = if not has_curtain {
    right
  } else if written.curtain > page.start {
    procession.curtain_x(written.curtain - page.start)
  } else {
    left
  }

  pieces = excerpt.on_page(part.notes, page)
  var parts = pieces.map(piece => part.draw_piece(piece, page, chorus_stave, procession.pole_end))
  parts.append(words(pieces, page, procession.words_baseline, edge))
  for piece in pieces {
    parts.push(company[piece.index].draw(piece.note.start - page.start))
  }

  if has_curtain {
    parts.push(procession.curtain(edge, right, curtain_top, bottom))
  }

  """
    {procession.fields(left, edge)}<path class="line" stroke-width="5" d="{procession.ground_line(left, edge)}"></path>
    {ruled(chorus_stave, written, page)}{parts}
    """
}

// Draws his stave from `top` down. Unlike the strip's, it has the chorus's bars.
pub fn his(written: Song, part: Part, page: Page, top: Int) -> Html {
  on = Stave { bottom: top + his_stave_bottom }
  pieces = excerpt.on_page(part.notes, page)
  notes = pieces.map(piece => {
    part.draw_piece(piece, page, on, his_line.stem_end(on, piece.note, top + his_lowest_stem))
  })

  sung = his_line.in_green(notes, words(pieces, page, top + his_words_baseline, right))
  "{ruled(on, written, page)}{sung}"
}
