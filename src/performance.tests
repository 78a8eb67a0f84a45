import ./helpers { Phrase, staged, written_out }

fn delays(text: Str) -> List<Int> { staged(text).entrances.map(entrance => Int(entrance.late)) }

test "he comes in where a teacher would have put him" {
  // Over a rising scale, two beats' delay makes thirds all the way up.
  expect delays("[? C D E F G A ] B C' D'") == [2]

  // Frère Jacques is meant to be entered after two bars.
  jacques = "[# C D E C | C D E C | E F G - | E F G - ] GA GF E C | GA GF E C | C G, C - | C G, C -"
  expect delays(jacques) == [8]
}

test "he finishes alone after the curtain" {
  night = staged("C [@ D E - ]")
  expect night.song.curtain == 8
  expect night.entrances[0].notes.map(note => (note.start, note.length)) == [(36, 2), (38, 4)]
  expect night.end() == 42
}

test "with no cues, the chorus sings by itself" {
  night = staged("C D E")
  expect night.entrances.is_empty() and night.end() == 6
}

test "a cue that he can't reach is refused, with the signs that would do" {
  expect staged("[& C ] D\n[? E ]") fails Mistake {
    line_number: 2,
    message: "he is busy with his last line until 9 beats after this cue, and facing the wrong way takes 3 at most. Move the cue, or use one of: [# [& [^ [@",
  }

  expect delays("[& C ] D\n[# E ]") == [10, 9]
}

test "in any song, he is late, complete and in one place at a time" (phrases: List<Phrase>) {
  night = staged(written_out(phrases)) catch e {
    // It takes a shorter excuse after a longer one to make a clash.
    expect e.message.starts_with("he is busy")
    expect not phrases.filter_map(phrase => phrase.sign?.latest).is_sorted()
    return
  }

  expect night.entrances.size == phrases.count(phrase => phrase.sign is not none)
  var free_at = 0
  for index, cue in night.song.cues {
    written = night.song.notes.filter(note => cue.start <= note.start < cue.end)
    sung = night.entrances[index].notes
    delay = sung[0].start - cue.start
    expect 2 * cue.sign.earliest <= delay <= 2 * cue.sign.latest
    expect sung.map(note => Note { ..note, start: note.start - delay }) == written
    for note in sung {
      expect free_at <= note.start and note.end() <= night.end()
      free_at = note.end()
    }
  }
}
