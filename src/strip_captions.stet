// The foot of the strip: a caption for each cue.
import markup
import ./captions
import ./lanes { Span }
import ./measure { x_of }
import ./performance { Entrance, Performance }
import ./strip_lettering { caption_width }

const caption_height = 68

// Each caption hangs under its cue's spotlight.
fn caption_spans(night: Performance) -> List<Span> {
  texts = captions.for_entrances(night)
  List.filled_by(texts.size, index => {
    entrance = night.entrances[index]
    width = max(caption_width(texts[index]), caption_width(captions.heading(index + 1, entrance)))
    x = x_of(entrance.cue.start)
    Span { left: x - 30, right: x + 40 + width }
  })
}

// How far to the right the captions reach.
pub fn right_end(night: Performance) -> Int {
  caption_spans(night).map(span => span.right).max() else 0
}

fn caption(number: Int, entrance: Entrance, text: Str, top: Int) -> Html {
  """
    <g transform="translate({x_of(entrance.cue.start)},{top})">
    <rect class="red" x="-24" y="2" width="48" height="48" filter="url(#cut)"></rect>
    <text class="mark" y="37">{entrance.cue.sign.mark}</text>
    <text class="heading" x="38" y="19">{captions.heading(number, entrance)}</text>
    <text class="remark" x="38" y="45">{text}</text></g>

    """
}

// Draws from `top` down, and returns the picture with its bottom.
pub fn draw(night: Performance, top: Int) -> (Html, Int) {
  caption_lanes = lanes.assign(caption_spans(night))
  var parts = List<Html>()
  for index, text in captions.for_entrances(night) {
    y = top + caption_height * caption_lanes[index]
    parts.push(caption(index + 1, night.entrances[index], text, y))
  }

  (Html.join(parts), top + caption_height * lanes.count(caption_lanes) + 4)
}
