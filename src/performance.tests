import ./curtain { Misplaced }
import ./helpers { Phrase, PlainCue, PlainSong, delayed, meaning_of, plainly, staged, written_out }
import ./helpers { barred, cut_short, staged_until }

fn delays(text: Str) -> List<Int> { staged(text).entrances.map(entrance => Int(entrance.late)) }

test "he comes in where a teacher would have put him" {
  // Over a rising scale, two beats' delay makes thirds all the way up.
  expect delays("[? C D E F G A ] B C' D'") == [2]

  // Frère Jacques is meant to be entered after two bars.
  jacques = "[# C D E C | C D E C | E F G - | E F G - ] GA GF E C | GA GF E C | C G, C - | C G, C -"
  expect delays(jacques) == [8]
}

test "he finishes alone after the curtain" {
  night = staged("C [@ D E - ]")
  expect night.song.curtain == 8
  expect night.entrances[0].notes.map(note => (note.start, note.length)) == [(36, 2), (38, 4)]
  expect night.end() == 42
}

test "with no cues, the chorus sings by itself" {
  night = staged("C D E")
  expect night.entrances.is_empty() and night.end() == 6
}

test "a cue that he can't reach is refused, with the signs that would do" {
  expect staged("[& C ] D\n[? E ]") fails Mistake {
    line_number: 2,
    message: "he is busy with his last line until 9 beats after this cue, and facing the wrong way takes 3 at most. Move the cue, or use one of: [# [& [^ [@",
  }

  expect delays("[& C ] D\n[# E ]") == [10, 9]
}

test "he is free during the rests at the end of a line" {
  expect delays("[~ C D E . ] [? E D C . ] C C C C") == [4, 3]
  expect delays("[? C D G . ] [? C E C . ] E F G -") == [2, 1]
  expect delays("[# C D E . | . . . . ] [? G F E . ]") == [8, 3]
  expect staged("[~ C . . ]").end() == 10
}

test "half a beat's note takes the whole beat, and a rest inside a line keeps him busy" {
  expect staged(each("[~ C D E F. ] [? E D C . ] C C C C", "[~ C . . D ] [? E ]")) fails Mistake {
    line_number: 1,
    message: "he is busy with his last line until 4 beats after this cue, and facing the wrong way takes 3 at most. Move the cue, or use one of: [~ [# [& [^ [@",
  }
}

test "in any song, he is late, complete and in one place at a time" (phrases: List<Phrase>) {
  night = staged(written_out(phrases)) catch e {
    // It takes a shorter excuse after a longer one to make a clash.
    expect e.message.starts_with("he is busy")
    expect not phrases.filter_map(phrase => phrase.sign?.latest).is_sorted()
    return
  }

  expect night.entrances.size == phrases.count(phrase => phrase.sign is not none)
  var free_at = 0
  for index, cue in night.song.cues {
    written = night.song.notes.filter(note => cue.start <= note.start < cue.end)
    sung = night.entrances[index].notes
    delay = sung[0].start - cue.start
    expect 2 * cue.sign.earliest <= delay <= 2 * cue.sign.latest
    expect sung.map(note => Note { ..note, start: note.start - delay }) == written
    for note in sung {
      expect free_at <= note.start and note.end() <= night.end()
      free_at = note.end()
    }
  }
}

test "a second cue is refused only if he can't reach it, and just the signs that fit are offered" {
  (first, second, gap) = (each(Sign.all), each(Sign.all), each(0..=25))
  rests = ". ".repeat(gap)
  before = each("[{first.mark} C ] {rests}", "[{first.mark} C. {rests}] ")
  fitting = Sign.all.filter(sign => first.earliest <= gap + sign.latest)
  night = staged("{before}[{second.mark} E ]") catch e {
    expect not fitting.has(second)
    expect e.message.ends_with(": " + fitting.map(sign => "[{sign.mark}").join(" "))
    return
  }

  expect fitting.has(second) and night.entrances.size == 2
}

test "a long gap leaves him free to take the best entrance for both lines" {
  // His C is a sixth from the chorus's A, and his A is a third from their F.
  expect delays("[@ C ] {". ".repeat(23)}[? A ] F") == [24, 1]
}

// What an interval is worth, by its semitones within the octave.
const worth = [1, -9, -5, 6, 6, 2, -7, 4, 6, 6, -5, -9]

// The rating that NOTES.md describes, by setting each of his notes against each of theirs.
fn rating(tune: PlainSong, cue: PlainCue, late: Int) -> Int {
  var sum = 0
  for his in delayed(cue.line, late) {
    for theirs in tune.notes {
      end = min(his.start + his.length, theirs.start + theirs.length)
      for tick in max(his.start, theirs.start)..end {
        sum += (2 - tick % 2) * worth[(his.pitch - theirs.pitch).abs() % 12]
      }
    }
  }

  sum
}

// Lists every way to sing the cues with one voice, soonest first, each with its total rating.
fn every_way(tune: PlainSong) -> List<(List<Int>, Int)> {
  var ways: List<(List<Int>, Int)> = [([], 0)]
  for index, cue in tune.cues {
    var longer = List<(List<Int>, Int)>()
    for late in cue.sign.earliest..=cue.sign.latest {
      earned = rating(tune, cue, late)
      for (plan, total) in ways {
        free_at = if index == 0 { 0 } else { tune.cues[index - 1].end + 2 * plan[index - 1] }
        if free_at <= cue.start + 2 * late { longer.push((plan + [Int(late)], total + earned)) }
      }
    }

    ways = longer
  }

  ways.sorted()
}

// Up to four cues, each with some of the tune after it.
type Verses = List<(Sign, Phrase, Phrase?)> where it.size <= 4

fn phrases_of(verses: Verses) -> List<Phrase> {
  var phrases = List<Phrase>()
  for (sign, line, rest) in verses {
    phrases.push(Phrase { ..line, sign })
    if rest is some(phrase) { phrases.push(Phrase { ..phrase, sign: none }) }
  }

  phrases
}

fn expect_best_way(tune: PlainSong, stage: fn() -> Performance fails Mistake | Misplaced) {
  ways = every_way(tune)
  best = ways.map(way => way.1).max() else {
    expect stage() fails Mistake { .. }
    return
  }

  (plan, _) = ways.first_where(way => way.1 == best) else panic("some way is the best")
  night = stage()
  expect night.entrances.map(entrance => Int(entrance.late)) == plan
  sung = List.filled_by(plan.size, index => delayed(tune.cues[index].line, plan[index]))
  expect plainly(night.his_notes()) == sung.flat_map(line => line)
}

test "he sings what trying every way would choose, or no way fits" (verses: Verses) {
  phrases = phrases_of(verses)
  expect_best_way(meaning_of(phrases), () => staged(written_out(phrases)))
}

test "so he does with an early curtain, wherever it falls" (verses: Verses, pick: u16) {
  phrases = phrases_of(verses)
  (bar, tune) = cut_short(phrases, pick)
  expect_best_way(tune, () => staged_until(barred(phrases), bar))
}
