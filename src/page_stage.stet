// A page's share of the stage, with a number on each spotlight and figure.
import markup
import ./lanes { Span }
import ./page_lettering { Style }
import ./measure
import ./pagination { Page }
import ./paper { Spacing, left, right, x_on }
import ./performance { Entrance, Performance }
import ./song { Tempo, ticks_per_beat }
import ./stage { Blocking }

// These are a little less than the strip's, so that the fullest page fits.
const floor_depth = 182
const apron_depth = 156

// A badge is narrower than a beat, however many cues there are.
fn badge(cue_number: Int, x: Int, y: Int) -> Html {
  width = min(Style.cue_number.width("{cue_number}"), 70)
  """
    <rect class="paper carved" x="{x - width / 2 - 7}" y="{y - 22}" width="{width + 14}" height="28" rx="6"></rect>
    {Style.cue_number.set("{cue_number}", x, y, width)}
    """
}

// A ruler that's cut off runs on to the frame.
fn reach(page: Page, entrance: Entrance) -> Span {
  Span {
    left: if page.has(entrance.cue.start) { x_on(page, entrance.cue.start) } else { left + 16 },
    right: if page.has(entrance.start()) { x_on(page, entrance.start()) } else { right - 16 },
  }
}

// It has a notch for each beat, and an arrowhead where it's cut off.
fn ruler(page: Page, entrance: Entrance, y: Int) -> Html {
  span = reach(page, entrance)
  var path = "M{span.left},{y} H{span.right}"
  for (tick, x, barb) in [
    (entrance.cue.start, span.left, 12),
    (entrance.start(), span.right, -12),
  ] {
    if page.has(tick) {
      stage.mark_end(edit path, x, y)
    } else {
      path.add(" M{x + barb},{y - 7} L{x},{y} L{x + barb},{y + 7}")
    }
  }

  (first, end) = (max(entrance.cue.start, page.start), min(entrance.start(), page.end))
  for tick in first..end by ticks_per_beat { stage.mark_beat(edit path, x_on(page, tick), y) }
  "<path class='ruler' d='{path}'></path>\n"
}

fn delay(entrance: Entrance, tempo: Tempo, spacing: Spacing) -> Text {
  match spacing {
    :roomy => measure.describe(entrance.start() - entrance.cue.start, tempo)
    :crowded => entrance.late.with_noun("beat", "beats")
  }
}

// The label goes under the ruler, or on a crowded page in a gap in it.
fn label(text: Str, span: Span, y: Int, spacing: Spacing) -> Html {
  (middle, length) = ((span.left + span.right) / 2, span.right - span.left)
  if spacing is :roomy {
    return Style.ruler_label.set(text, middle, y + 29, length + 60)
  }

  width = min(Style.ruler_label.width(text), length - 24)
  """
    <rect class="ink" x="{middle - width / 2 - 4}" y="{y - 8}" width="{width + 8}" height="16"></rect>
    {Style.ruler_label.set(text, middle, y + 8, width)}
    """
}

fn rulers(
  night: Performance,
  pages: [Page],
  page: Page,
  top: Int,
  spacing: Spacing,
) -> (List<Html>, Int) {
  entrances = page.cues(night.entrances).map(index => night.entrances[index])
  spans = entrances.map(entrance => reach(page, entrance))
  ruler_lanes = lanes.assign(spans)
  var parts = List<Html>()
  for at, entrance in entrances {
    y = top + 13 + spacing.ruler_height * ruler_lanes[at]
    text = if page.shows_whole(entrance) {
      delay(entrance, night.song.tempo, spacing)
    } else {
      "see page {pagination.whole_on(pages, entrance)}"
    }

    parts.extend([ruler(page, entrance, y), label(text, spans[at], y, spacing)])
  }

  (parts, top + spacing.ruler_height * lanes.count(ruler_lanes))
}

// Draws the stage from `top` down, and returns it with its bottom. Everyone stands just where they
// do on the strip.
pub fn draw(
  night: Performance,
  blocking: [Blocking],
  pages: [Page],
  page: Page,
  top: Int,
  spacing: Spacing,
) -> (Html, Int) {
  floor = top + floor_depth + spacing.gap
  var parts = List<Html>(), front = floor + 16
  for index in page.cues(night.entrances) {
    for standing in blocking[index].place(night.entrances[index], floor, floor + apron_depth) {
      if not page.has(standing.tick) { continue }
      x = x_on(page, standing.tick)
      parts.push(standing.draw(x))
      match standing.role {
        :spotlight => parts.push(badge(index + 1, x, standing.y - 100))
        :excuse(_) => {}
        :broccoli => {
          parts.push(badge(index + 1, x, standing.y - 20))
          front = max(front, standing.y + 3)
        }
      }
    }
  }

  (measured, rulers_bottom) = rulers(night, pages, page, front + spacing.gap, spacing)
  bottom = rulers_bottom + spacing.gap
  ("{stage.backdrop(left, right, top, floor, bottom)}{parts}{measured}", bottom)
}
