import ./helpers { staged }

// Decodes the WAV file as (left, right) pairs.
fn listen(night: Performance) -> List<(Int, Int)> {
  var bytes = List<u8>()
  Recording(night).write(piece => bytes.extend(piece))
  expect bytes.le32(40) == u32(bytes.size - 44)
  sample = List.filled_by((bytes.size - 44) / 2, index => {
    Int(i16.wrap(bytes.le16(44 + 2 * index) else panic("it's inside the file")))
  })

  List.filled_by(sample.size / 2, frame => (sample[2 * frame], sample[2 * frame + 1]))
}

// He is the only one who isn't in the middle, so the difference between the sides is him alone.
fn him_alone(frames: [(Int, Int)]) -> List<Int> { frames.map(((left, right)) => right - left) }

fn peak(samples: [Int]) -> Int { samples.map(sample => sample.abs()).max() else 0 }

test "he is heard for each of his notes and at no other time, even after the curtain" {
  // A tick is 5,880 frames. The curtain falls after 10, and he is 8 late.
  night = staged("tempo: 225\nC [~ DE . G ] C")
  expect night.entrances[0].late == 4
  him = him_alone(listen(night))
  expect him.size == 16 * 5880 + 66_150
  for tick in 0..16 {
    heard = peak(him[tick * 5880..(tick + 1) * 5880])
    expect if tick is 10 | 11 | 14 | 15 { heard > 1000 } else { heard == 0 }
  }

  expect peak(him[16 * 5880..]) == 0
}

test "after the curtain he is alone, and the recording ends in silence" {
  // The curtain falls after half a second, and he enters at 4.25 seconds.
  frames = listen(staged("tempo: 240\n[@ C E ]"))
  left = frames.map(frame => frame.0)
  expect peak(left[..22_050]) > 3000
  expect peak(left[110_000..187_000]) == 0
  expect peak(left[187_000..]) > 1000
  expect peak(left.last_items(100)) <= 1
}

test "nothing clips, even when everyone holds the same note" {
  note = each("C,", "G,", "C", "A", "E'", "B'")
  frames = listen(staged("tempo: 240\n[? {note} - - - {note} {note} ] {note} - -"))
  expect peak(frames.map(frame => frame.1)) < 32_000
}

test "the same song sounds the same" {
  night = staged("tempo: 240\n[? C E ] G")
  expect listen(night) == listen(night)
}

test "a performance that's too long for a WAV file is refused" {
  // At this tempo a beat is 88,200 frames.
  _ = Recording(staged("tempo: 30\n" + "C ".repeat(12_173)))
  expect Recording(staged("tempo: 30\n" + "C ".repeat(12_174))) fails TooLong {}
}
