// Draws notes on a stave, each at its own time. A tail shows how long a note lasts.
import markup
import ./measure { x_of }
import ./song { Accidental, Note, Spelling, ticks_per_beat }

// From a line to the next space.
const step = 6

// A stave is known by the y of its bottom line, which is E above middle C.
pub data Stave { bottom: Int }

fn steps_above_bottom(spelling: Spelling) -> Int { 7 * spelling.octave + Int(spelling.letter) - 2 }

pub fn Stave.y_of(self, spelling: Spelling) -> Int { @bottom - step * steps_above_bottom(spelling) }

// Draws the five lines and the clef, from `left` to `right`.
pub fn Stave.lines(self, left: Int, right: Int) -> Html {
  path = List.filled_by(5, line => "M{left},{@bottom - 2 * step * line} H{right}").join(" ")
  """
    <path class="line" stroke-width="1.2" d="{path}"></path>
    <use href="#clef" x="{left + 28}" y="{@bottom}"></use>

    """
}

// A stave that ends at this tick stops just past its last note's tail.
pub fn end_x(tick: Int) -> Int { x_of(tick) - 14 }

// A bar line stands a little before its tick, to clear the note that's there.
pub fn bar_line_x(tick: Int) -> Int { x_of(tick) - 30 }

pub fn Stave.bar_line(self, tick: Int) -> Html {
  "<path class='line' stroke-width='2' d='M{bar_line_x(tick)},{@bottom} v{-8 * step}'></path>\n"
}

fn ledger_lines(height: Int) -> Text {
  var path = ""
  for line in -10..=12 by 2 {
    if height <= line < 0 or 8 < line <= height { path.add("M-14,{step * (height - line)} h28") }
  }

  path
}

// Returns the accidental to write at each of a stave's notes. Every sharp and flat is written, and
// so is a natural that comes after one at the same height. Bar lines make no difference, so his
// notes read the same on the strip, where his stave has none, as on a page, where it has the
// chorus's.
pub fn accidentals(notes: [Note]) -> List<Accidental?> {
  var altered = Set<Int>(), written = List<Accidental?>()
  for note in notes {
    height = steps_above_bottom(note.spelling)
    if note.spelling.accidental is :natural {
      written.push(if altered.has(height) { :natural } else { none })
      _ = altered.swap_remove(height)
    } else {
      written.push(note.spelling.accidental)
      altered.add(height)
    }
  }

  written
}

// Draws the note in the current color, with a stem that ends at `stem_end`.
pub fn Stave.note(self, note: Note, written: Accidental?, stem_end: Int) -> Html {
  y = @y_of(note.spelling)
  tail = x_of(note.end()) - x_of(note.start) - 16
  accidental: Html = if written is some(block) { "<use href='#{block}'></use>" } else { "" }
  hollow: Html = if note.length >= 2 * ticks_per_beat {
    "<ellipse class='paper' rx='5.5' ry='3' transform='rotate(-32)'></ellipse>"
  } else {
    ""
  }

  strokes = "M-8,2 V{stem_end - y} {ledger_lines(steps_above_bottom(note.spelling))}"
  """
    <g class="note" transform="translate({x_of(note.start)},{y})" fill="currentColor">
    <path stroke="currentColor" stroke-width="2.4" d="{strokes}"></path>
    <path opacity="0.45" d="M4,-4 L{tail},0 L4,4Z"></path>
    <ellipse rx="9.5" ry="6.5" transform="rotate(-20)"></ellipse>{hollow}{accidental}</g>

    """
}

const word_gap = 4

// A syllable is centered on `x`, and may be as wide as `room`.
pub data WordPlace { text: Text, x: Int, room: Int }

// Puts each syllable under its note, with room to stop short of its neighbors, and of the x
// positions `left` and `right`.
pub fn word_places(notes: [Note], left: Int, right: Int) -> List<WordPlace> {
  placed = notes.filter_map(note => (x_of(note.start), try note.syllable))
  List.filled_by(placed.size, index => {
    (x, syllable) = placed[index]
    from = if index == 0 { left + word_gap } else { (placed[index - 1].0 + x) / 2 }
    to = if index == placed.size - 1 { right - word_gap } else { (x + placed[index + 1].0) / 2 }
    text = syllable.text + if syllable.ends_word { "" } else { "-" }
    WordPlace { text, x, room: 2 * min(x - from, to - x) - word_gap }
  })
}

test "notes stand where a musician expects them" {
  stave = Stave { bottom: 100 }
  expect stave.y_of(Spelling { letter: :e }) == 100
  expect stave.y_of(Spelling { letter: :f, accidental: :sharp, octave: 1 }) == 100 - 8 * step
  expect ledger_lines(steps_above_bottom(Spelling { letter: :c })) == "M-14,0 h28"
  expect ledger_lines(steps_above_bottom(Spelling { letter: :d })) == ""
  expect ledger_lines(steps_above_bottom(Spelling { letter: :b, octave: 1 })) == "M-14,6 h28"
  expect ledger_lines(steps_above_bottom(Spelling { letter: :a, octave: 1 })) == "M-14,0 h28"
}
