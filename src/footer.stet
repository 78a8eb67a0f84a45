// The foot of the score: his own stave, with every note where he sings it, and then the captions.
import markup
import ./captions
import ./lanes { Span }
import ./measure { x_of }
import ./performance { Entrance, Performance }
import ./stave { Stave }

// These are measured down from the bottom of the stage.
const stave_bottom = 98
const words_baseline = 186
const captions_top = 206

const caption_height = 68

// The viewer chooses the font, so this is a generous guess at the width of a caption's letter.
const letter_width = 11

pub fn heading(number: Int, entrance: Entrance) -> Text {
  "Cue {number}: {entrance.cue.sign.reason}"
}

// Each caption hangs under its cue's spotlight.
fn caption_spans(night: Performance) -> List<Span> {
  texts = captions.for_entrances(night)
  List.filled_by(texts.size, index => {
    entrance = night.entrances[index]
    letters = max(texts[index].char_count(), heading(index + 1, entrance).char_count())
    x = x_of(entrance.cue.start)
    Span { left: x - 30, right: x + 40 + letter_width * letters }
  })
}

// How far to the right the captions reach.
pub fn right_end(night: Performance) -> Int {
  caption_spans(night).map(span => span.right).max() else 0
}

fn caption(number: Int, entrance: Entrance, text: Str, top: Int) -> Html {
  """
    <g transform="translate({x_of(entrance.cue.start)},{top})">
    <rect class="red" x="-24" y="2" width="48" height="48" filter="url(#cut)"></rect>
    <text class="mark" y="37">{entrance.cue.sign.mark}</text>
    <text class="heading" x="38" y="19">{heading(number, entrance)}</text>
    <text class="remark" x="38" y="45">{text}</text></g>

    """
}

// Draws from `top` down, between `left` and `right`, and returns the picture with its bottom.
pub fn draw(night: Performance, top: Int, left: Int, right: Int) -> (Html, Int) {
  his_stave = Stave { bottom: top + stave_bottom }
  var notes = List<Html>(), labels = List<Html>()
  sung = night.his_notes()
  accidentals = stave.accidentals(sung)
  for index, note in sung {
    stem_end = min(his_stave.y_of(note.spelling) + 30, top + words_baseline - 18)
    notes.push(his_stave.note(note, accidentals[index], stem_end))
  }

  notes.append(stave.words(sung, top + words_baseline, left, right))
  caption_lanes = lanes.assign(caption_spans(night))
  for index, text in captions.for_entrances(night) {
    y = top + captions_top + caption_height * caption_lanes[index]
    labels.push(caption(index + 1, night.entrances[index], text, y))
  }

  picture: Html = """
    {his_stave.lines(left, right)}<g id="his-line" color="#2b7031">
    {notes}</g>
    {labels}
    """
  (picture, top + captions_top + caption_height * lanes.count(caption_lanes) + 4)
}
