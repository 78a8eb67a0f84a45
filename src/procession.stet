// The top of the score: a vegetable for each note of the tune, carrying it on a pole, and then the
// curtain.
import markup
import random
import ./measure { x_of }
import ./song { Song }
import ./stave { Stave }

pub const chorus_stave = Stave { bottom: 232 }
const top = 140
pub const ground = 418
pub const bottom = 464

// Each of these is cut in blocks/chorus.svg.
pub type Vegetable = carrot | turnip | onion | leek | beetroot | aubergine | potato

// Gives each note a vegetable, and never the same one as the note before.
pub fn cast(count: Size, seed: Int) -> List<Vegetable> {
  var rng = random.new(seed), company = List<Vegetable>()
  while company.size < count {
    var troupe = copy Vegetable.all[..]
    rng.shuffle(edit troupe)
    if company.last() == troupe[0] { troupe.reverse() }
    company.extend(troupe)
  }

  company.truncate(count)
  company
}

pub fn curtain_x(written: Song) -> Int { x_of(written.curtain) - 14 }

// Draws everything between the x positions `left` and `right`.
pub fn draw(written: Song, left: Int, right: Int) -> Html {
  edge = curtain_x(written)
  var parts: List<Html> = [chorus_stave.lines(left, edge)]
  for end in written.bar_ends { parts.push(chorus_stave.bar_line(end)) }
  accidentals = stave.accidentals(written.notes)
  for index, note in written.notes {
    parts.push(chorus_stave.note(note, accidentals[index], ground - 28))
  }

  parts.append(stave.words(written.notes, ground + 31, left, edge))
  for index, vegetable in cast(written.notes.size, written.seed) {
    x = x_of(written.notes[index].start) - 38
    parts.push("<use href='#chorus-{vegetable}' x='{x}' y='{ground}'></use>\n")
  }

  """
    <rect fill="url(#fields)" width="{edge - left}" height="130" transform="translate({left},{ground - 130})"></rect>
    {parts}<path class="line" stroke-width="5" d="M{left},{top} H{right} M{left},{ground + 2} H{edge}"></path>
    <g id="curtain" transform="translate({edge},{top})">
    <rect class="carved" fill="url(#folds)" width="{right - edge}" height="{bottom - top}"></rect>
    <rect fill="url(#valance)" width="{right - edge}" height="60"></rect></g>

    """
}

test "everyone gets a turn, and nobody follows their own kind" (seed: Int) {
  company = cast(30, seed)
  expect company.size == 30 and Set.of(company).size == 7
  for index in 1..30 { expect company[index] != company[index - 1] }
}
