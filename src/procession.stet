// The procession, as both the strip and the pages have it: a vegetable for each note of the tune,
// carrying it on a pole, and then the curtain.
import markup
import random
import ./measure { x_of }
import ./stave { Stave }

pub const chorus_stave = Stave { bottom: 232 }
pub const ground = 418
pub const words_baseline = ground + 31

// A note's stem is its pole, which ends just below its vegetable's hand.
pub const pole_end = ground - 28

// A vegetable stands this far behind its note, so that its hand is on the pole.
const arm_length = 38

const fields_height = 130

// Each of these is cut in blocks/chorus.svg.
pub type Vegetable = carrot | turnip | onion | leek | beetroot | aubergine | potato

// Gives each note a vegetable, and never the same one as the note before.
pub fn cast(count: Size, seed: Int) -> List<Vegetable> {
  var rng = random.new(seed), company = List<Vegetable>()
  while company.size < count {
    var troupe = copy Vegetable.all[..]
    rng.shuffle(edit troupe)
    if company.last() == troupe[0] { troupe.reverse() }
    company.extend(troupe)
  }

  company.truncate(count)
  company
}

// Draws the vegetable carrying a note that begins at this tick.
pub fn Vegetable.draw(self, tick: Int) -> Html {
  "<use href='#chorus-{self}' x='{x_of(tick) - arm_length}' y='{ground}'></use>\n"
}

pub fn fields(left: Int, right: Int) -> Html {
  """
    <rect fill="url(#fields)" width="{right - left}" height="{fields_height}" transform="translate({left},{ground - fields_height})"></rect>

    """
}

// The path of the line that they walk on.
pub fn ground_line(left: Int, right: Int) -> Text { "M{left},{ground + 2} H{right}" }

// The curtain's edge is where the chorus's stave would end.
pub fn curtain_x(tick: Int) -> Int { stave.end_x(tick) }

pub fn curtain(edge: Int, right: Int, top: Int, bottom: Int) -> Html {
  """
    <g id="curtain" transform="translate({edge},{top})">
    <rect class="carved" fill="url(#folds)" width="{right - edge}" height="{bottom - top}"></rect>
    <rect fill="url(#valance)" width="{right - edge}" height="60"></rect></g>

    """
}

test "everyone gets a turn, and nobody follows their own kind" (seed: Int) {
  company = cast(30, seed)
  expect company.size == 30 and Set.of(company).size == 7
  for index in 1..30 { expect company[index] != company[index - 1] }
}
