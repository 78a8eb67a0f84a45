// The strip's procession, whose stave ends at the curtain.
import markup
import ./procession { chorus_stave }
import ./song { Song }
import ./stave

const chorus_top = 140
pub const chorus_bottom = 464

// Draws the procession between the x positions `left` and `right`.
pub fn chorus(written: Song, left: Int, right: Int) -> Html {
  edge = procession.curtain_x(written.curtain)
  var parts: List<Html> = [procession.fields(left, edge), chorus_stave.lines(left, edge)]
  for end in written.bar_ends { parts.push(chorus_stave.bar_line(end)) }
  accidentals = stave.accidentals(written.notes)
  for index, note in written.notes {
    parts.push(chorus_stave.note(note, accidentals[index], procession.pole_end))
  }

  parts.append(stave.words(written.notes, procession.words_baseline, left, edge))
  for index, vegetable in procession.cast(written.notes.size, written.seed) {
    parts.push(vegetable.draw(written.notes[index].start))
  }

  """
    {parts}<path class="line" stroke-width="5" d="M{left},{chorus_top} H{right} {procession.ground_line(left, edge)}"></path>
    {procession.curtain(edge, right, chorus_top, chorus_bottom)}
    """
}
