// The dark middle of the score, as both the strip and the pages have it: an empty spotlight at each
// cue, whatever detained him, the broccoli himself, and the marks on a ruler.
import markup
import ./performance { Entrance }
import ./signs { Sign }
import ./song { ticks_per_beat }

// Where he and his excuse stand for one entrance.
pub data Blocking { is_on_apron: Bool, excuse_tick: Int? }

// The tick is at least a beat from every cue.
spec fn is_unlit(entrances: [Entrance], tick: Int) -> Bool {
  every entrance in entrances { (tick - entrance.cue.start).abs() >= ticks_per_beat }
}

// He leaves the floor just when he'd be in a spotlight, and his excuse stands in the dark behind
// him.
spec fn keeps_out_of_light(entrances: [Entrance], entrance: Entrance, blocking: Blocking) -> Bool {
  start = entrance.cue.start + entrance.late * ticks_per_beat
  blocking.is_on_apron == not is_unlit(entrances, start)
    and if blocking.excuse_tick is some(tick) {
      is_unlit(entrances, tick) and entrance.cue.start < tick < start
    } else {
      true
    }
}

// Spotlights, figures and excuses are each narrower than a beat, and stand on a beat, so two of
// them either share a beat or don't touch. If he arrives just as a later cue's spotlight comes on,
// he stands in front of it, on the apron. His excuse takes the free beat that's nearest halfway,
// and is left to the caption if there's none.
pub fn block(entrances: [Entrance]) -> List<Blocking> {
  proved require every entrance in entrances { entrance.cue.start % ticks_per_beat == 0 }
  claim result.size == entrances.size
  claim every i, blocking in result { keeps_out_of_light(entrances, entrances[i], blocking) }

  lit = Set.of(entrances.map(entrance => entrance.cue.start))
  var taken = lit.union(Set.of(entrances.map(entrance => entrance.start())))
  var blocking = List<Blocking>()
  for index, entrance in entrances {
    invariant blocking.size == index and every each in entrances { taken.has(each.cue.start) }
    invariant every i, done in blocking { keeps_out_of_light(entrances, entrances[i], done) }

    between =
      List.filled_by(entrance.late - 1, beat => entrance.cue.start + (beat + 1) * ticks_per_beat)

    // Cues are on beats too, so a beat that isn't taken is a whole beat from each of them.
    prove every tick in between {
      entrance.cue.start < tick < entrance.start()
        and (taken.has(tick) or is_unlit(entrances, tick))
    }

    free = between.filter(tick => not taken.has(tick))
    excuse_tick = free.min_by(tick => (entrance.cue.start + entrance.start() - 2 * tick).abs())
    if excuse_tick is some(tick) { taken.add(tick) }
    blocking.push(Blocking { is_on_apron: lit.has(entrance.start()), excuse_tick })
  }

  blocking
}

pub type Role = spotlight | excuse(Sign) | broccoli

// Something that stands on the stage, with its feet at the height `y`.
pub data Standing { role: Role, tick: Int, y: Int }

// What stands on the stage for this entrance, given the heights of the floor and the apron.
pub fn Blocking.place(self, entrance: Entrance, floor: Int, apron: Int) -> List<Standing> {
  cue = entrance.cue
  var placed: List<Standing> = [Standing { role: :spotlight, tick: cue.start, y: floor }]
  if @excuse_tick is some(tick) {
    placed.push(Standing { role: :excuse(cue.sign), tick, y: floor })
  }

  feet = if @is_on_apron { apron } else { floor }
  placed.push(Standing { role: :broccoli, tick: entrance.start(), y: feet })
  placed
}

pub fn Standing.draw(self, x: Int) -> Html {
  match @role {
    :spotlight => "<use href='#spotlight' x='{x}' y='{@y}'></use>\n"
    :excuse(sign) => "<use href='#detained-{sign}' x='{x}' y='{@y}'></use>\n"
    :broccoli => "<use href='#broccoli' x='{x}' y='{@y}'></use>\n"
  }
}

// The darkness, and the boards that they stand on.
pub fn backdrop(left: Int, right: Int, top: Int, floor: Int, bottom: Int) -> Html {
  """
    <rect class="ink" x="{left}" y="{top}" width="{right - left}" height="{bottom - top}"></rect>
    <rect fill="url(#boards)" width="{right - left}" height="44" transform="translate({left},{floor - 24})"></rect>

    """
}

// These add a mark to the path of a ruler that lies at the height `y`.
pub fn mark_end(edit path: Text, x: Int, y: Int) { path.add(" M{x},{y - 12} v18") }

pub fn mark_beat(edit path: Text, x: Int, y: Int) { path.add(" M{x},{y} v-6") }
