// What the pianist plays. She has done this before, and picks chords that suit both the chorus and
// the broccoli, wherever he has got to. She stops at the curtain.
import ./harmony
import ./performance { Performance }
import ./song { Note, Pitch, ticks_per_beat }

// A key that's pressed. `start` and `length` are in ticks, and `pitch` is a MIDI note number.
pub data Strike { start: Int, length: Int, pitch: Int }

// The chords of a major key and its relative minor, by their roots' semitones above the major
// tonic, with how fond she is of each in either mode.
table Chord   | root: Int | third: Int | in_major: Int | in_minor: Int {
  one         | 0         | 4          | 7             | 2
  five        | 7         | 4          | 3             | 1
  four        | 5         | 4          | 3             | 1
  six         | 9         | 3          | 1             | 7
  two         | 2         | 3          | 1             | 3
  three       | 4         | 3          | 0             | 1
  major_three | 4         | 4          | 0             | 3
}

// `home` is the chord that the song rests on, which tells major from minor.
data Key { tonic: Int, home: Chord }

fn Key.degree(self, pitch: Int) -> Int { (pitch - @tonic).floor_mod(12) }

// Returns the chord's root, third and fifth, each from 0 for C to 11 for B.
fn Key.spell(self, chord: Chord) -> List<Int> {
  [0, chord.third, 7].map(step => (@tonic + chord.root + step) % 12)
}

// Picks the key whose scale holds the most of the tune, leaning to one that it ends at home in.
fn key_of(notes: [Note], last: Note) -> Key {
  keys = List.filled_by(24, index => Key {
    tonic: index / 2,
    home: if index % 2 == 0 { :one } else { :six },
  })

  best = keys.max_by(key => {
    in_scale = notes.sum(note => {
      degree = key.degree(note.spelling.pitch())
      is_leading_note = key.home is :six and degree == 8
      if degree is 0 | 2 | 4 | 5 | 7 | 9 | 11 or is_leading_note { note.length } else { 0 }
    })

    home = key.spell(key.home)
    ending = last.spelling.pitch() % 12
    (
      in_scale,
      ending == home[0],
      home.has(ending),
      key.home is :one,
      notes.count(note => home.has(note.spelling.pitch() % 12)),
    )
  })

  best else panic("there are 24 keys")
}

// A sung note either belongs to the chord, or passes by it, or grinds against it a semitone away.
fn fit(chord: [Int], pitch: Pitch) -> Int {
  if chord.has(pitch % 12) { return 4 }
  if chord.has((pitch + 1) % 12) or chord.has((pitch - 1) % 12) { -4 } else { -2 }
}

// Picks the chord for the beat at `tick`. `held` is the one that's under her hands, if any.
fn chord_for(key: Key, singers: [List<Pitch?>], tick: Int, held: Chord?) -> Chord {
  best = Chord.all.max_by(chord => {
    spelled = key.spell(chord)
    var total = if key.home is :six { chord.in_minor } else { chord.in_major }
    if held == chord { total += 2 }
    for pitches in singers {
      if pitches[tick] is some(pitch) { total += 2 * fit(spelled, pitch) }
      if pitches[tick + 1] is some(pitch) { total += fit(spelled, pitch) }
    }

    total
  })

  best else panic("there are seven chords")
}

// Returns the pitch of this class that's in the octave from `lowest` up.
fn above(lowest: Int, class: Int) -> Int { lowest + (class - lowest).floor_mod(12) }

const lowest_bass = 38
const lowest_treble = 53

// Returns her part, in order of time. The left hand holds the root, and the right hand rocks
// through the chord until the chorus's last note, where it's played whole.
pub fn arrange(night: Performance) -> List<Strike> {
  written = night.song
  last = written.notes.last() else panic("a song has at least one note")
  key = key_of(written.notes, last)
  singers =
    [written.notes, night.his_notes()].map(notes => harmony.pitch_by_tick(notes, written.curtain))
  last_beat = last.start.round_up(ticks_per_beat)
  bar_starts = Set.of(written.bar_ends)

  var strikes = List<Strike>(), held: Chord? = none, bass_index = 0
  for tick in 0..written.curtain by ticks_per_beat {
    is_last = tick == last_beat or tick + ticks_per_beat == written.curtain
    if is_last or bar_starts.has(tick) { held = none }
    chord = chord_for(key, singers, tick, held)
    spelled = key.spell(chord)
    if held != chord {
      bass_index = strikes.size
      strikes.push(Strike { start: tick, length: 0, pitch: above(lowest_bass, spelled[0]) })
    }

    held = chord
    end = if is_last { written.curtain } else { tick + ticks_per_beat }
    strikes[bass_index].length += end - tick
    for finger, pitch in spelled.map(class => above(lowest_treble, class)).sorted() {
      start = if finger == 2 and not is_last { tick + 1 } else { tick }
      strikes.push(Strike { start, length: end - start, pitch })
    }

    if is_last { break }
  }

  strikes
}
