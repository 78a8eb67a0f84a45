// The strip's two staves: the procession's above the stage, and his own below it.
import markup
import ./his_line
import ./procession { chorus_stave }
import ./song { Note, Song }
import ./stave { Stave, WordPlace }
import ./strip_lettering

const chorus_top = 140
pub const chorus_bottom = 464

// These are measured down from the top of his part.
const his_stave_bottom = 98
const his_words_baseline = 186
const his_lowest_stem = his_words_baseline - 18
pub const his_height = 206

// Writes the syllables with their baseline at `y`. One that might not have room is squeezed to fit,
// since its note can't be moved.
fn words(notes: [Note], y: Int, left: Int, right: Int) -> List<Html> {
  stave.word_places(notes, left, right).map(place => {
    WordPlace { text, x, room } = place
    if strip_lettering.syllable_width(text) <= room {
      "<text class='word' x='{x}' y='{y}'>{text}</text>\n"
    } else {
      "<text class='word' x='{x}' y='{y}' textLength='{room}' lengthAdjust='spacingAndGlyphs'>{text}</text>\n"
    }
  })
}

// Draws the procession between the x positions `left` and `right`.
pub fn chorus(written: Song, left: Int, right: Int) -> Html {
  edge = procession.curtain_x(written.curtain)
  var parts: List<Html> = [procession.fields(left, edge), chorus_stave.lines(left, edge)]
  for end in written.bar_ends { parts.push(chorus_stave.bar_line(end)) }
  accidentals = stave.accidentals(written.notes)
  for index, note in written.notes {
    parts.push(chorus_stave.note(note, accidentals[index], procession.pole_end))
  }

  parts.append(words(written.notes, procession.words_baseline, left, edge))
  for index, vegetable in procession.cast(written.notes.size, written.seed) {
    parts.push(vegetable.draw(written.notes[index].start))
  }

  """
    {parts}<path class="line" stroke-width="5" d="M{left},{chorus_top} H{right} {procession.ground_line(left, edge)}"></path>
    {procession.curtain(edge, right, chorus_top, chorus_bottom)}
    """
}

// Draws his stave from `top` down, with every note where he sings it. It has no bar lines.
pub fn his(sung: [Note], top: Int, left: Int, right: Int) -> Html {
  on = Stave { bottom: top + his_stave_bottom }
  accidentals = stave.accidentals(sung)
  notes = List.filled_by(sung.size, index => {
    note = sung[index]
    on.note(note, accidentals[index], his_line.stem_end(on, note, top + his_lowest_stem))
  })

  words = words(sung, top + his_words_baseline, left, right)
  "{on.lines(left, right)}{his_line.in_green(notes, words)}"
}
