// The strip's stage, with a ruler that measures the distance from each spotlight to him.
import markup
import ./lanes { Span }
import ./measure { x_of }
import ./performance { Entrance, Performance }
import ./song { Tempo, ticks_per_beat }
import ./stage

// The floor is this far below the top of the stage, and the apron this far below the floor.
const floor_depth = 190
const apron_depth = 160

const ruler_height = 44

// Runs from the cue to the entrance, with a notch for each beat.
fn ruler(entrance: Entrance, tempo: Tempo, y: Int) -> Html {
  (from, to) = (x_of(entrance.cue.start), x_of(entrance.start()))
  var path = "M{from},{y} H{to}"
  for x in [from, to] { stage.mark_end(edit path, x, y) }
  for tick in entrance.cue.start..entrance.start() by ticks_per_beat {
    stage.mark_beat(edit path, x_of(tick), y)
  }

  delay = measure.describe(entrance.start() - entrance.cue.start, tempo)
  """
    <path class="ruler" d="{path}"></path>
    <text class="delay" x="{(from + to) / 2}" y="{y + 23}">{delay}</text>

    """
}

// Draws the stage from `top` down, between `left` and `right`, and returns it with its bottom.
pub fn draw(night: Performance, top: Int, left: Int, right: Int) -> (Html, Int) {
  blocking = stage.block(night.entrances)
  floor = top + floor_depth
  apron = floor + apron_depth
  front = if blocking.any(each => each.is_on_apron) { apron } else { floor }
  ruler_lanes = lanes.assign(night.entrances.map(entrance => Span {
    left: x_of(entrance.cue.start) - 20,
    right: x_of(entrance.start()) + 20,
  }))

  var parts = List<Html>()
  for index, entrance in night.entrances {
    for standing in blocking[index].place(entrance, floor, apron) {
      parts.push(standing.draw(x_of(standing.tick)))
    }

    parts.push(ruler(entrance, night.song.tempo, front + 40 + ruler_height * ruler_lanes[index]))
  }

  bottom = front + 32 + ruler_height * lanes.count(ruler_lanes)
  ("{stage.backdrop(left, right, top, floor, bottom)}{parts}", bottom)
}
