import ./helpers { staged, staged_until }

// Decodes the WAV file as (left, right) pairs.
fn listen(night: Performance) -> List<(Int, Int)> {
  var bytes = List<u8>()
  Recording(night).write(piece => bytes.extend(piece))
  expect bytes.le32(40) == u32(bytes.size - 44)
  sample = List.filled_by((bytes.size - 44) / 2, index => {
    Int(i16.wrap(bytes.le16(44 + 2 * index) else panic("it's inside the file")))
  })

  List.filled_by(sample.size / 2, frame => (sample[2 * frame], sample[2 * frame + 1]))
}

// He is the only one who isn't in the middle, so the difference between the sides is him alone.
fn him_alone(frames: [(Int, Int)]) -> List<Int> { frames.map(((left, right)) => right - left) }

fn peak(samples: [Int]) -> Int { samples.map(sample => sample.abs()).max() else 0 }

test "he is heard for each of his notes and at no other time, even after the curtain" {
  // A tick is 5,880 frames. The curtain falls after 10, and he is 8 late.
  night = staged("tempo: 225\nC [~ DE . G ] C")
  expect night.entrances[0].late == 4
  him = him_alone(listen(night))
  expect him.size == 16 * 5880 + 66_150
  for tick in 0..16 {
    heard = peak(him[tick * 5880..(tick + 1) * 5880])
    expect if tick is 10 | 11 | 14 | 15 { heard > 1000 } else { heard == 0 }
  }

  expect peak(him[16 * 5880..]) == 0
}

// The tone of a note without words, at 225 beats a minute, where a tick is 5,880 frames.
fn tone_at(tick: Int, ticks: Int, pitch: Int) -> Tone {
  Tone { start: 5880 * tick, length: 5880 * ticks, pitch, syllable: none }
}

// The times and pitches of the voices are worked out by hand, and the mix is made in one piece.
test "every frame is the piano, the chorus and him, each on time, and the hall's echo" {
  night = staged("tempo: 225\nC [~ DE . G - ] C")
  expect night.entrances[0].late == 5
  var middle = List.filled(20 * 5880 + 66_150, 0.0), aside = List.filled(middle.size, 0.0)
  for strike in accompaniment.arrange(night) {
    held = tone_at(strike.start, strike.length, strike.pitch)
    piano.add(Tone { ..held, length: held.length + 11_025 }, 1, 0, edit middle)
  }

  for (tick, ticks, pitch) in [(0, 2, 60), (2, 1, 62), (3, 1, 64), (6, 4, 67), (10, 2, 60)] {
    voices.add_chorus(tone_at(tick, ticks, pitch), 0, edit middle)
  }

  for (tick, ticks, pitch) in [(12, 1, 62), (13, 1, 64), (16, 4, 67)] {
    voices.add_broccoli(tone_at(tick, ticks, pitch), 0, edit aside)
  }

  frames = listen(night)
  expect frames.size == middle.size
  var room = Hall()
  for at, (left, right) in frames {
    others = middle[at] + room.reflect(middle[at] + aside[at])

    // A sample is rounded to the nearest whole number.
    expect (F64(left) - 32_767.0 * (others + 0.7 * aside[at])).abs() < 0.51
    expect (F64(right) - 32_767.0 * (others + 1.25 * aside[at])).abs() < 0.51
  }
}

test "after the curtain he is alone, and the recording ends in silence" {
  // The curtain falls after half a second, and he enters at 4.25 seconds.
  frames = listen(staged("tempo: 240\n[@ C E ]"))
  left = frames.map(frame => frame.0)
  expect peak(left[..22_050]) > 3000
  expect peak(left[110_000..187_000]) == 0
  expect peak(left[187_000..]) > 1000
  expect peak(left.last_items(100)) <= 1
}

test "at an early curtain the chorus and the piano stop, and he holds his note and goes on" {
  // The curtain falls after half a second. He enters at 4.25 seconds, and has six beats.
  early = listen(staged_until("tempo: 240\n[@ C E | - - . G ] A", 1))
  expect early[..187_000] == listen(staged("tempo: 240\n[@ C E ]"))[..187_000]
  him = him_alone(early)
  tick = measure.frames_per_tick(240)
  expect him.size == 46 * tick + 66_150
  for at in 34..46 {
    heard = peak(him[at * tick..(at + 1) * tick])
    expect if at is 42 | 43 { heard == 0 } else { heard > 1000 }
  }
}

test "nothing clips, even when everyone holds the same note" {
  note = each("C,", "G,", "C", "A", "E'", "B'")
  frames = listen(staged("tempo: 240\n[? {note} - - - {note} {note} ] {note} - -"))
  expect peak(frames.map(frame => frame.1)) < 32_000
}

test "the same song sounds the same" {
  night = staged("tempo: 240\n[? C E ] G")
  expect listen(night) == listen(night)
}

test "the seed puts the piano out of tune in its own way" {
  expect listen(staged("tempo: 240\nseed: 2\nC")) != listen(staged("tempo: 240\nseed: 3\nC"))
}

test "a performance that's too long for a WAV file is refused" {
  // At this tempo a beat is 88,200 frames.
  _ = Recording(staged("tempo: 30\n" + "C ".repeat(12_173)))
  expect Recording(staged("tempo: 30\n" + "C ".repeat(12_174))) fails TooLong {}
}
