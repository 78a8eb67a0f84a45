// What really happens on the night. The report, the score and the sound are all made from this.
import ./harmony
import ./notation { Mistake }
import ./schedule { ByLateness, Slot, StillSinging }
import ./signs { Lateness, Sign, max_lateness }
import ./song { Cue, Note, Song, ticks_per_beat }

pub data Entrance {
  cue: Cue,
  late: Lateness,
  notes: List<Note>,  // His line, at the times when he sings it.
}

pub fn Entrance.start(self) -> Int { @cue.start + @late * ticks_per_beat }

pub fn Entrance.end(self) -> Int { @cue.end + @late * ticks_per_beat }

pub data Performance { song: Song, entrances: List<Entrance> }

// The tick at which everyone has finished, including him.
pub fn Performance.end(self) -> Int {
  claim result >= @song.curtain
  claim every entrance in @entrances { entrance.cue.end + entrance.late * ticks_per_beat <= result }

  var end = @song.curtain
  for entrance in @entrances { end = max(end, entrance.end()) }
  end
}

pub fn Performance.his_notes(self) -> List<Note> { @entrances.flat_map(entrance => entrance.notes) }

// He sings every note of the cue, as it's written, and each is as late as the first.
spec fn is_whole(cue: Cue, entrance: Entrance) -> Bool {
  entrance.notes.size == cue.notes.size and every i in 0..cue.notes.size {
    entrance.notes[i].start == cue.notes[i].start + entrance.late * ticks_per_beat
      and entrance.notes[i].length == cue.notes[i].length
      and entrance.notes[i].spelling == cue.notes[i].spelling
      and entrance.notes[i].syllable == cue.notes[i].syllable
  }
}

fn enter(cue: Cue, late: Lateness) -> Entrance {
  claim result.cue == cue and result.late == late and is_whole(cue, result)

  notes = cue.notes.map(note => Note { ..note, start: note.start + late * ticks_per_beat })
  Entrance { cue, late, notes }
}

fn slots_for(written: Song) -> List<Slot> {
  claim result.size == written.cues.size
  claim every i in 0..result.size { result[i].sign == written.cues[i].sign }
  claim every i in 1..result.size {
    written.cues[i - 1].end + result[i].gap * ticks_per_beat <= written.cues[i].start
  }

  chorus = harmony.pitch_by_tick(written.notes, written.curtain)
  var slots = List<Slot>()
  for index, cue in written.cues {
    var merits: ByLateness = [0; max_lateness + 1]
    for late in cue.sign.earliest..=cue.sign.latest {
      merits[late] = harmony.merit(chorus, cue.notes, late * ticks_per_beat)
    }

    last_end = if index == 0 { 0 } else { written.cues[index - 1].end }
    gap = (cue.start - last_end).floor_div(ticks_per_beat)
    slots.push(Slot { sign: cue.sign, gap, merits })
  }

  slots
}

fn too_soon(cue: Cue, free_after: Int) -> Mistake {
  enough = Sign.all.filter(sign => sign.latest >= free_after).map(sign => "[{sign.mark}").join(" ")
  Mistake {
    line_number: cue.line_number,
    message: "he is busy with his last line until {free_after} beats after this cue, and "
      + "{cue.sign.reason} takes {cue.sign.latest} at most. Move the cue, or use one of: {enough}",
  }
}

pub fn perform(written: Song) -> Performance {
  claim if succeeds {
    result.song == written and result.entrances.size == written.cues.size
  }

  // He is never on time, he keeps to his sign, and he never drops a note.
  claim if succeeds {
    every i, entrance in result.entrances {
      entrance.cue == written.cues[i]
        and 0 < entrance.cue.sign.earliest <= entrance.late <= entrance.cue.sign.latest
        and is_whole(written.cues[i], entrance)
    }
  }

  // He finishes each line before he begins the next.
  claim if succeeds {
    every i in 1..written.cues.size {
      written.cues[i - 1].end + result.entrances[i - 1].late * ticks_per_beat
        <= written.cues[i].start + result.entrances[i].late * ticks_per_beat
    }
  }

  plan = schedule.choose(slots_for(written)) catch StillSinging(clash) {
    fail too_soon(written.cues[clash.cue_index], clash.free_after)
  }

  entrances = List.filled_by(plan.size, index => enter(written.cues[index], plan[index]))
  Performance { song: written, entrances }
}
