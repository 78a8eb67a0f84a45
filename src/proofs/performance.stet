// The lemmas behind the claims about a performance.
part of performance

// The notes of his first `count` lines.
spec fn joined(entrances: [Entrance], count: Int) -> [Note] {
  entrances[..count.clamp(0, entrances.size)].flat_map(entrance => entrance.notes)
}

proof fn lines_join_into_a_melody(night: Performance, count: Int) {
  require 0 <= count <= night.entrances.size
  claim is_melody(joined(night.entrances, count), 0, end_of_lines(night.entrances, count))
  claim joined(night.entrances, count).size == night.song.cues[..count].sum(cue => cue.notes.size)
  claim every i in 0..count {
    every note in night.entrances[i].notes { joined(night.entrances, count).has(note) }
  }

  if count > 0 {
    lines_join_into_a_melody(night, count - 1)
    last = night.entrances[count - 1]
    prove is_melody(
      last.notes,
      end_of_lines(night.entrances, count - 1),
      end_of_lines(night.entrances, count),
    )
  }
}

proof fn no_note_is_dropped(entrance: Entrance, sung: [Note]) {
  require is_whole(entrance.cue, entrance)
  require every note in entrance.notes { sung.has(note) }
  claim is_answered(entrance, sung)
}

// The slots allow just the plans that he can sing, and rate each as the song does.
proof fn slots_pose_the_same_choice(slots: [Slot], written: Song) {
  require is_performable(written), stands_for(slots, written), slots.size == written.cues.size
  claim every plan: List<Lateness> {
    schedule.is_allowed(slots, plan) == is_singable(written, plan)
  }

  claim every plan: List<Lateness> {
    if is_singable(written, plan) {
      schedule.total(slots, plan, slots.size) == harmony_of(written, plan, slots.size)
    }
  }
}
