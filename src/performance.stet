// What really happens on the night. The report, the score and the sound are all made from this.
part proofs/performance

import ./harmony
import ./notation { Mistake }
import ./schedule { ByLateness, Slot, StillSinging }
import ./signs { Lateness, Sign, max_lateness }
import ./song { Cue, Note, Song, ticks_per_beat }
import ./song { ends_with_last_beat_of, is_melody, is_performable }

pub data Entrance {
  cue: Cue,
  late: Lateness,
  notes: List<Note>,  // His line, at the times when he sings it.
}

pub fn Entrance.start(self) -> Int { @cue.start + @late * ticks_per_beat }

pub fn Entrance.end(self) -> Int { @cue.end + @late * ticks_per_beat }

// Only `perform` makes one, so the report, the score and the sound can all rely on these claims.
pub type Performance { pub readonly song: Song, pub readonly entrances: List<Entrance> }
  claim is_performable(@song) and @entrances.size == @song.cues.size

  // He is never on time, he keeps to his sign, and he never drops a note.
  claim every i, entrance in @entrances {
    entrance.cue == @song.cues[i]
      and 0 < entrance.cue.sign.earliest <= entrance.late <= entrance.cue.sign.latest
      and is_whole(entrance.cue, entrance)
  }

  // He finishes each line before he begins the next.
  claim every i in 1..@entrances.size {
    @entrances[i - 1].cue.end + @entrances[i - 1].late * ticks_per_beat
      <= @entrances[i].cue.start + @entrances[i].late * ticks_per_beat
  }

// The tick at which everyone has finished, including him.
pub fn Performance.end(self) -> Int {
  claim result >= @song.curtain
  claim every entrance in @entrances { entrance.cue.end + entrance.late * ticks_per_beat <= result }

  // Nobody waits through a silent beat after the curtain, unless he has more to sing.
  claim result == @song.curtain
    or any entrance in @entrances { ends_with_last_beat_of(entrance.notes, result) }

  var end = @song.curtain
  for entrance in @entrances { end = max(end, entrance.end()) }
  end
}

// This is the written note, unchanged apart from being some beats late.
pub spec fn is_echo(sung: Note, written: Note, late: Int) -> Bool {
  sung.start == written.start + late * ticks_per_beat
    and sung.length == written.length
    and sung.spelling == written.spelling
    and sung.syllable == written.syllable
}

// He sings every note of the cue, as it's written, and each is as late as the first.
spec fn is_whole(cue: Cue, entrance: Entrance) -> Bool {
  entrance.notes.size == cue.notes.size
    and every i in 0..cue.notes.size { is_echo(entrance.notes[i], cue.notes[i], entrance.late) }
}

// The tick at which he has finished this many lines.
spec fn end_of_lines(entrances: [Entrance], count: Int) -> Int {
  last = entrances.get(count - 1) else return 0
  last.cue.end + last.late * ticks_per_beat
}

// Every note of the cue's line has its echo among `sung`.
pub spec fn is_answered(entrance: Entrance, sung: [Note]) -> Bool {
  every written in entrance.cue.notes {
    any note in sung { is_echo(note, written, entrance.late) }
  }
}

// All that he sings, in order. The score and the sound are made from this.
pub fn Performance.his_notes(self) -> List<Note> {
  // He echoes every note that's written between a given cue's brackets, and sings no others.
  claim every entrance in @entrances { is_answered(entrance, result) } by {
    no_note_is_dropped(entrance, result)
  }

  claim result.size == @song.cues.sum(cue => cue.notes.size)

  // No two of his notes overlap, and the last is over by the end of his last line.
  claim is_melody(result, 0, end_of_lines(@entrances, @entrances.size))

  proof lines_join_into_a_melody(self, @entrances.size)
  @entrances.flat_map(entrance => entrance.notes)
}

fn enter(cue: Cue, late: Lateness) -> Entrance {
  claim result.cue == cue and result.late == late and is_whole(cue, result)

  notes = cue.notes.map(note => Note { ..note, start: note.start + late * ticks_per_beat })
  Entrance { cue, late, notes }
}

// A plan gives a lateness for each cue. He can sing it if each is in its sign's range, and he has
// always finished one line's notes by the time he begins the next.
spec fn is_singable(written: Song, plan: [Lateness]) -> Bool {
  plan.size == written.cues.size
    and every i, cue in written.cues { cue.sign.earliest <= plan[i] <= cue.sign.latest }
    and every i in 1..plan.size {
      every note in written.cues[i - 1].notes {
        note.start + note.length + plan[i - 1] * ticks_per_beat
          <= written.cues[i].start + plan[i] * ticks_per_beat
      }
    }
}

// How well a plan's first `count` entrances harmonize with the chorus.
spec fn harmony_of(written: Song, plan: [Lateness], count: Int) -> Int {
  if count <= 0 or count > written.cues.size or count > plan.size { return 0 }
  harmony_of(written, plan, count - 1)
    + harmony.rating(written.notes, written.cues[count - 1].notes, plan[count - 1] * ticks_per_beat)
}

// No singable plan harmonizes better, and none that's just as good enters sooner at any cue.
spec fn is_best(written: Song, plan: [Lateness]) -> Bool {
  every rival: List<Lateness> {
    if is_singable(written, rival) {
      harmony_of(written, rival, plan.size) < harmony_of(written, plan, plan.size)
        or (harmony_of(written, rival, plan.size) == harmony_of(written, plan, plan.size)
          and every i in 0..plan.size { plan[i] <= rival[i] })
    }
  }
}

// Each slot has its cue's sign, all the whole beats since the last cue, and the true ratings.
spec fn stands_for(slots: [Slot], written: Song) -> Bool {
  slots.size <= written.cues.size
    and every i, slot in slots {
      slot.sign == written.cues[i].sign and every late in slot.sign.earliest..slot.sign.latest + 1 {
        slot.merits[late]
          == harmony.rating(written.notes, written.cues[i].notes, late * ticks_per_beat)
      }
    }
    and every i in 1..slots.size {
      slots[i].gap == (written.cues[i].start - written.cues[i - 1].end).floor_div(ticks_per_beat)
    }
}

fn slots_for(written: Song) -> List<Slot> {
  proved require is_performable(written)
  claim result.size == written.cues.size and stands_for(result, written)

  chorus = harmony.pitch_by_tick(written.notes, written.curtain)
  var slots = List<Slot>()
  for index, cue in written.cues {
    // Each cue so far has its slot.
    invariant slots.size == index and stands_for(slots, written)

    var merits: ByLateness = [0; max_lateness + 1]
    for late in cue.sign.earliest..cue.sign.latest + 1 {
      invariant every done in cue.sign.earliest..late {
        merits[done] == harmony.rating(written.notes, cue.notes, done * ticks_per_beat)
      }

      merits[late] = harmony.merit(chorus, cue.notes, late * ticks_per_beat)
    }

    last_end = if index == 0 { 0 } else { written.cues[index - 1].end }
    gap = (cue.start - last_end).floor_div(ticks_per_beat)
    slots.push(Slot { sign: cue.sign, gap, merits })
  }

  slots
}

fn too_soon(cue: Cue, free_after: Int) -> Mistake {
  enough = Sign.all.filter(sign => sign.latest >= free_after).map(sign => "[{sign.mark}").join(" ")
  Mistake {
    line_number: cue.line_number,
    message: "he is busy with his last line until {free_after} beats after this cue, and "
      + "{cue.sign.reason} takes {cue.sign.latest} at most. Move the cue, or use one of: {enough}",
  }
}

pub fn perform(written: Song) -> Performance {
  proved require is_performable(written)
  claim if succeeds { result.song == written }

  // A song is only refused if there's no way to sing it, and no other way would be better.
  claim every plan: List<Lateness> {
    if is_singable(written, plan) { succeeds }
  }

  claim if succeeds {
    is_best(written, result.entrances.map(entrance => entrance.late))
  }

  slots = slots_for(written)
  proof slots_pose_the_same_choice(slots, written)
  plan = schedule.choose(slots) catch StillSinging(clash) {
    fail too_soon(written.cues[clash.cue_index], clash.free_after)
  }

  entrances = List.filled_by(plan.size, index => enter(written.cues[index], plan[index]))
  prove entrances.map(entrance => entrance.late) == plan
  Performance { song: written, entrances }
}
