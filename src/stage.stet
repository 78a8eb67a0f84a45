// The dark middle of the score: an empty spotlight at each cue, whatever detained him, the broccoli
// himself, and a ruler that measures the distance.
import markup
import ./lanes { Span }
import ./measure { x_of }
import ./performance { Entrance, Performance }
import ./song { Tempo, ticks_per_beat }

// These are measured down from the top of the stage.
const floor = 190
const apron = 350

const ruler_height = 44

// Where he and his excuse stand for one entrance.
pub data Blocking { is_on_apron: Bool, excuse_tick: Int? }

// The tick is at least a beat from every cue.
spec fn is_unlit(entrances: [Entrance], tick: Int) -> Bool {
  every entrance in entrances { (tick - entrance.cue.start).abs() >= ticks_per_beat }
}

// He leaves the floor just when he'd be in a spotlight, and his excuse stands in the dark behind
// him.
spec fn keeps_out_of_light(entrances: [Entrance], entrance: Entrance, blocking: Blocking) -> Bool {
  start = entrance.cue.start + entrance.late * ticks_per_beat
  blocking.is_on_apron == not is_unlit(entrances, start)
    and if blocking.excuse_tick is some(tick) {
      is_unlit(entrances, tick) and entrance.cue.start < tick < start
    } else {
      true
    }
}

// Spotlights, figures and excuses are each narrower than a beat, and stand on a beat, so two of
// them either share a beat or don't touch. If he arrives just as a later cue's spotlight comes on,
// he stands in front of it, on the apron. His excuse takes the free beat that's nearest halfway,
// and is left to the caption if there's none.
pub fn block(entrances: [Entrance]) -> List<Blocking> {
  proved require every entrance in entrances { entrance.cue.start % ticks_per_beat == 0 }
  claim result.size == entrances.size
  claim every i, blocking in result { keeps_out_of_light(entrances, entrances[i], blocking) }

  lit = Set.of(entrances.map(entrance => entrance.cue.start))
  var taken = lit.union(Set.of(entrances.map(entrance => entrance.start())))
  var blocking = List<Blocking>()
  for index, entrance in entrances {
    invariant blocking.size == index and every each in entrances { taken.has(each.cue.start) }
    invariant every i, done in blocking { keeps_out_of_light(entrances, entrances[i], done) }

    between =
      List.filled_by(entrance.late - 1, beat => entrance.cue.start + (beat + 1) * ticks_per_beat)

    // Cues are on beats too, so a beat that isn't taken is a whole beat from each of them.
    prove every tick in between {
      entrance.cue.start < tick < entrance.start()
        and (taken.has(tick) or is_unlit(entrances, tick))
    }

    free = between.filter(tick => not taken.has(tick))
    excuse_tick = free.min_by(tick => (entrance.cue.start + entrance.start() - 2 * tick).abs())
    if excuse_tick is some(tick) { taken.add(tick) }
    blocking.push(Blocking { is_on_apron: lit.has(entrance.start()), excuse_tick })
  }

  blocking
}

// Runs from the cue to the entrance, with a notch for each beat.
fn ruler(entrance: Entrance, tempo: Tempo, y: Int) -> Html {
  (from, to) = (x_of(entrance.cue.start), x_of(entrance.start()))
  var path = "M{from},{y} H{to} M{from},{y - 12} v18 M{to},{y - 12} v18"
  for tick in entrance.cue.start..entrance.start() by ticks_per_beat {
    path.add(" M{x_of(tick)},{y} v-6")
  }

  delay = measure.describe(entrance.start() - entrance.cue.start, tempo)
  """
    <path class="ruler" d="{path}"></path>
    <text class="delay" x="{(from + to) / 2}" y="{y + 23}">{delay}</text>

    """
}

// Draws the stage from `top` down, between `left` and `right`, and returns it with its bottom.
pub fn draw(night: Performance, top: Int, left: Int, right: Int) -> (Html, Int) {
  blocking = block(night.entrances)
  front = top + if blocking.any(each => each.is_on_apron) { apron } else { floor }
  ruler_lanes = lanes.assign(night.entrances.map(entrance => Span {
    left: x_of(entrance.cue.start) - 20,
    right: x_of(entrance.start()) + 20,
  }))

  var parts = List<Html>()
  for index, entrance in night.entrances {
    parts.push("<use href='#spotlight' x='{x_of(entrance.cue.start)}' y='{top + floor}'></use>\n")
    if blocking[index].excuse_tick is some(tick) {
      sign = entrance.cue.sign
      parts.push("<use href='#detained-{sign}' x='{x_of(tick)}' y='{top + floor}'></use>\n")
    }

    feet = top + if blocking[index].is_on_apron { apron } else { floor }
    parts.push("<use href='#broccoli' x='{x_of(entrance.start())}' y='{feet}'></use>\n")
    parts.push(ruler(entrance, night.song.tempo, front + 40 + ruler_height * ruler_lanes[index]))
  }

  bottom = front + 32 + ruler_height * lanes.count(ruler_lanes)
  picture: Html = """
    <rect class="ink" x="{left}" y="{top}" width="{right - left}" height="{bottom - top}"></rect>
    <rect fill="url(#boards)" width="{right - left}" height="44" transform="translate({left},{top + floor - 24})"></rect>
    {parts}
    """
  (picture, bottom)
}
