// The foot of the strip: a caption for each cue.
import markup
import ./captions
import ./lanes { Span }
import ./measure { x_of }
import ./performance { Entrance, Performance }
import ./strip_lettering { caption_width }

const caption_height = 68

// Each entrance's caption, and the room that it takes.
pub type Captions { entrances: [Entrance], texts: List<Text>, spans: List<Span> }

// Each caption hangs under its cue's spotlight.
pub fn Captions.new(night: Performance) -> Captions {
  texts = captions.for_entrances(night)
  spans = List.filled_by(texts.size, index => {
    entrance = night.entrances[index]
    width = max(caption_width(texts[index]), caption_width(captions.heading(index + 1, entrance)))
    x = x_of(entrance.cue.start)
    Span { left: x - 30, right: x + 40 + width }
  })

  Captions { entrances: night.entrances, texts, spans }
}

// How far to the right they reach.
pub fn Captions.right_end(self) -> Int { @spans.map(span => span.right).max() else 0 }

fn caption(number: Int, entrance: Entrance, text: Str, top: Int) -> Html {
  """
    <g transform="translate({x_of(entrance.cue.start)},{top})">
    <rect class="red" x="-24" y="2" width="48" height="48" filter="url(#cut)"></rect>
    <text class="mark" y="37">{entrance.cue.sign.mark}</text>
    <text class="heading" x="38" y="19">{captions.heading(number, entrance)}</text>
    <text class="remark" x="38" y="45">{text}</text></g>

    """
}

// Draws from `top` down, and returns the picture with its bottom.
pub fn Captions.draw(self, top: Int) -> (Html, Int) {
  caption_lanes = lanes.assign(@spans)
  var parts = List<Html>()
  for index, text in @texts {
    y = top + caption_height * caption_lanes[index]
    parts.push(caption(index + 1, @entrances[index], text, y))
  }

  (Html.join(parts), top + caption_height * lanes.count(caption_lanes) + 4)
}
