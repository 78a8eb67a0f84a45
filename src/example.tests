import ./harmony
import ./helpers { staged }
import ./signs { Sign }

test "every seed gives a song that he has to finish after the curtain" (seed: Int) {
  night = staged(compose(seed))
  expect night.song.seed == seed
  expect night.entrances.size == 4
  expect night.end() > night.song.curtain
}

test "hardly a beat of the example clashes" {
  night = staged(compose(each(0..100)))
  chorus = harmony.pitch_by_tick(night.song.notes, night.song.curtain)
  broccoli = harmony.pitch_by_tick(night.his_notes(), night.song.curtain)
  var together = 0, clashes = 0
  for tick in 0..night.song.curtain by 2 {
    if chorus[tick] is some(theirs) and broccoli[tick] is some(his) {
      together += 1
      if (theirs - his).abs() % 12 is 1 | 2 | 6 | 10 | 11 { clashes += 1 }
    }
  }

  expect together >= 32 and clashes <= 2
}

test "seeds give different tunes" {
  tunes = [1, 2, 3, 4, 5].map(seed => staged(compose(seed)).song.notes)
  expect tunes.all(tune => tunes.count(other => other == tune) == 1)
}

const lament: Str = embed "../songs/lament.song"

test "the lament uses every sign" {
  expect staged(lament).entrances.map(entrance => entrance.cue.sign) == Sign.all[..]
}
