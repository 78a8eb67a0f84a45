import ./helpers { Phrase, plainly, staged_until, written_out }
import ./notation { Mistake, read_song }

test "it's as if the rest were deleted, if no cue is under way" (
  kept: List<Phrase>,
  deleted: List<Phrase>,
) {
  short = read_song(written_out(kept))
  expect after_bar(read_song(written_out(kept + deleted)), short.bar_ends.size) == short
  expect after_bar(short, short.bar_ends.size) == short
}

test "the chorus lets go of a note that it's holding, and keeps its syllable" {
  expect after_bar(read_song("title: T\ntempo: 50\nseed: 4\nC .D | - | -E\nwords: a Broc-co"), 2)
    == read_song("title: T\ntempo: 50\nseed: 4\nC .D | -\nwords: a Broc-")
}

test "a cue is given only if its first note comes before the curtain" {
  expect after_bar(read_song(each("C | [? D ]", "C [? | D ]")), 1) == read_song("C")
  expect after_bar(read_song(each("[? C ] | . D", "[? C | . ] D")), 1) == read_song("[? C ]")
}

test "he sings all of a line that the curtain falls in, and holds what the chorus lets go" {
  night = staged_until("[@ C D | - E ] F", 1)
  expect plainly(night.song.notes).map(note => (note.start, note.length)) == [(0, 2), (2, 2)]
  expect plainly(night.his_notes()).map(note => (note.start, note.length, note.pitch))
    == [(34, 2, 60), (36, 4, 62), (40, 2, 64)]
  expect night.end() == 42
}

test "his entrance is chosen against what the chorus really sings" {
  // His C would be a third from their E. Without it, singing alone is better than clashing with D.
  song = "[? C ] D | D E"
  expect staged_until(song, 2).entrances[0].late == 3
  expect staged_until(song, 1).entrances[0].late == 2
}

test "he can only be too busy for a cue that's given" {
  song = "[& C ] D\n[? E | F ]"
  expect staged_until(song, 1).entrances.size == 1
  expect staged_until(song, each(2, 3)) fails Mistake { line_number: 2, .. }
}

test "the curtain has to fall in the song, and after a note has begun" {
  tune = read_song("| . . || .. \n.C | .")
  expect after_bar(tune, each(1, 2)) fails :before_first_note
  expect after_bar(tune, each(3, 4)).notes == tune.notes
  expect after_bar(tune, each(5, Int.max_value())) fails :past_last_bar
}
