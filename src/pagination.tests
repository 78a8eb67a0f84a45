import ./helpers { Phrase, singable, staged, written_out }

// Each page's first beat, the beat at which the singers carry on, and its last, counting from 1.
fn beats_of(song: Str) -> List<(Int, Int, Int)> {
  paginate(staged(song)).map(page => (page.start / 2 + 1, page.carry_on / 2 + 1, page.end / 2))
}

test "a performance that fits has one page" {
  expect beats_of("C") == [(1, 1, 1)]
  expect beats_of("C D E F | " + "G ".repeat(21)) == [(1, 1, 25)]
  expect beats_of("C D E F | " + "G ".repeat(22)) == [(1, 1, 4), (5, 5, 26)]
}

test "a page ends at the last bar line at which he isn't on his way" {
  opening = "C D E F | ".repeat(5)
  expect beats_of(opening + "G A G F | E D C D") == [(1, 1, 24), (25, 25, 28)]
  expect beats_of(opening + "[~ G A G F ] | E D C D") == [(1, 1, 20), (21, 21, 28)]
}

test "the longest delay just fits on a page" {
  expect beats_of("[@ C ] {"D ".repeat(23)}| C | E") == [(1, 1, 25), (26, 26, 26)]
}

test "after the curtain, a page may end with any beat" {
  expect beats_of("[~ {"C ".repeat(24)}]") == [(1, 1, 25), (26, 26, 28)]
  expect beats_of("C | [@ {"C ".repeat(12)}]") == [(1, 1, 25), (26, 26, 30)]
}

test "if he's on his way, the next page goes back to the earliest spotlight that's waiting" {
  // The spotlights are at beats 1, 11 and 13, and he is 17 beats late for each.
  expect beats_of("[@ C ] . . . . . . . . . [@ C ] . [@ C ]") == [(1, 1, 25), (11, 26, 30)]
}

// The ticket's rules, word for word. A break is known by the number of the beat before it.
fn plain_beats(night: Performance) -> List<(Int, Int, Int)> {
  cues = night.entrances.map(each => (each.cue.start / 2 + 1, each.cue.start / 2 + 1 + each.late))
  (curtain, total) = (night.song.curtain / 2, night.end() / 2)
  var pages = List<(Int, Int, Int)>(), first = 1, fresh = 1
  loop {
    if total - first + 1 <= 25 { return pages + [(first, fresh, total)] }
    last = List
        .filled_by(25, at => first + at)
        .filter(beat => night.song.bar_ends.has(2 * beat) or beat >= curtain)
        .filter(beat => not cues.any(((light, figure)) => light <= beat and figure > beat))
        .max()
      else (first + 24)
    pages.push((first, fresh, last))
    fresh = last + 1
    first = cues.filter(((light, figure)) => light <= last and figure > last).min()?.0 else fresh
  }
}

test "the breaks match a plain model" (phrases: List<Phrase>) {
  song = written_out(singable(phrases))
  expect beats_of(song) == plain_beats(staged(song))
}

test "each cue is whole on one page, and is found on any that has part of it" (
  phrases: List<Phrase>,
) {
  night = staged(written_out(singable(phrases)))
  pages = paginate(night)
  for index, entrance in night.entrances {
    for at, page in pages {
      has_light = page.start <= entrance.cue.start < page.end
      has_figure = page.start <= entrance.notes[0].start < page.end
      expect (has_light and has_figure) == (whole_on(pages, entrance) == at + 1)
      expect (has_light and has_figure) == page.shows_whole(entrance)
      expect (has_light or has_figure) == page.cues(night.entrances).has(index)
    }

    expect whole_on(pages, entrance) <= pages.size
  }
}
