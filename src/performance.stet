// What really happens on the night. The report, the score and the sound are all made from this.
import ./harmony
import ./notation { Mistake }
import ./schedule { ByLateness, Slot, StillSinging }
import ./signs { Lateness, Sign, max_lateness }
import ./song { Cue, Note, Song, ticks_per_beat }

pub data Entrance {
  cue: Cue,
  late: Lateness,
  notes: List<Note>,  // His line, at the times when he sings it.
}

pub fn Entrance.start(self) -> Int { @cue.start + @late * ticks_per_beat }

pub fn Entrance.end(self) -> Int { @cue.end + @late * ticks_per_beat }

pub data Performance { song: Song, entrances: List<Entrance> }

// The tick at which everyone has finished, including him.
pub fn Performance.end(self) -> Int {
  if @entrances.last() is some(last) { max(@song.curtain, last.end()) } else { @song.curtain }
}

pub fn Performance.his_notes(self) -> List<Note> { @entrances.flat_map(entrance => entrance.notes) }

fn enter(cue: Cue, late: Lateness) -> Entrance {
  notes = cue.notes.map(note => Note { ..note, start: note.start + late * ticks_per_beat })
  Entrance { cue, late, notes }
}

fn slots_for(written: Song) -> List<Slot> {
  chorus = harmony.pitch_by_tick(written.notes, written.curtain)
  var slots = List<Slot>()
  for index, cue in written.cues {
    var merits: ByLateness = [0; max_lateness + 1]
    for late in cue.sign.earliest..=cue.sign.latest {
      merits[late] = harmony.merit(chorus, cue.notes, late * ticks_per_beat)
    }

    last_end = if index == 0 { 0 } else { written.cues[index - 1].end }
    slots.push(Slot { sign: cue.sign, gap: (cue.start - last_end) / ticks_per_beat, merits })
  }

  slots
}

fn too_soon(cue: Cue, free_after: Int) -> Mistake {
  enough = Sign.all.filter(sign => sign.latest >= free_after).map(sign => "[{sign.mark}").join(" ")
  Mistake {
    line_number: cue.line_number,
    message: "he is busy with his last line until {free_after} beats after this cue, and "
      + "{cue.sign.reason} takes {cue.sign.latest} at most. Move the cue, or use one of: {enough}",
  }
}

pub fn perform(written: Song) -> Performance {
  plan = schedule.choose(slots_for(written)) catch StillSinging(clash) {
    fail too_soon(written.cues[clash.cue_index], clash.free_after)
  }

  entrances = List.filled_by(plan.size, index => enter(written.cues[index], plan[index]))
  Performance { song: written, entrances }
}
