// The foot of a page: a caption for each cue that it shows whole, in two columns.
import markup
import ./captions
import ./page_lettering { Style }
import ./paper { Spacing, left, right }
import ./performance { Entrance }

const column_width = (right - left - 24) / 2
const room = column_width - 24

// On a crowded page, a caption comes after its heading, which gets this much of the line.
const heading_room = 440

pub data Caption { cue_number: Int, entrance: read Entrance, text: Str }

// Where the caption in this place begins. They read across, and then down.
fn corner(place: Int, top: Int, spacing: Spacing) -> (Int, Int) {
  (left + 24 + column_width * (place % 2), top + spacing.caption_height * (place / 2))
}

fn Caption.draw(self, x: Int, y: Int, spacing: Spacing) -> Html {
  heading = captions.heading(@cue_number, @entrance)
  (side, lines): (Int, List<Html>) = match spacing {
    :roomy => (
      54,
      [
        Style.cue_heading.set(heading, x + 68, y + 22, room - 68),
        Style.caption.set(@text, x + 68, y + 52, room - 68),
      ],
    )
    :crowded => (
      26,
      [
        Style.cue_heading.set(heading, x + 36, y + 22, heading_room - 12),
        Style.caption.set(@text, x + 36 + heading_room, y + 22, room - 36 - heading_room),
      ],
    )
  }

  """
    <rect class="red" x="{x}" y="{y + 1}" width="{side}" height="{side}" filter="url(#cut)"></rect>
    {Style.sign.set(@entrance.cue.sign.mark, x + side / 2, y + side / 2 + 9, side)}{lines}
    """
}

// Draws from `top` down, and returns the picture with its bottom.
pub fn draw(shown: [Caption], closing: Str?, top: Int, spacing: Spacing) -> (Html, Int) {
  var parts = List<Html>()
  for place, caption in shown {
    (x, y) = corner(place, top, spacing)
    parts.push(caption.draw(x, y, spacing))
  }

  if closing is some(text) {
    (x, y) = corner(shown.size, top, spacing)
    parts.push(Style.closing.set(text, x, y + spacing.caption_height / 2 + 8, room))
  }

  (Html.join(parts), top + spacing.caption_height * parts.size.ceil_div(2))
}
