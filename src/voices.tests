import ./song { Pitch }

// One second of him singing, from the frame 100.
fn solo(pitch: Pitch) -> List<F64> {
  var block = List.filled(44_300, 0.0)
  add_broccoli(Tone { start: 100, length: 44_100, pitch, syllable: none }, 0, edit block)
  block
}

test "he sounds from the start of a note to its end, and at no other time" {
  block = solo(69)
  expect block.find_where(sample => sample != 0.0) == 101
  expect block.find_last_where(sample => sample != 0.0) == 44_199
}

test "the chorus sounds from the start of a note to its end, and at no other time" {
  var block = List.filled(5200, 0.0)
  add_chorus(Tone { start: 100, length: 5000, pitch: 69, syllable: none }, 0, edit block)
  expect block.find_where(sample => sample != 0.0) == 101
  expect block.find_last_where(sample => sample != 0.0) == 5099
}

// How much of a pitch there is in the samples.
fn strength(samples: [F64], pitch: Int) -> F64 {
  turn = tau * 440.0 * F64(2).pow(F64(pitch - 69) / 12.0) / 44_100.0
  var x = 0.0, y = 0.0
  for at, sample in samples {
    x += sample * (turn * F64(at)).cos()
    y += sample * (turn * F64(at)).sin()
  }

  x * x + y * y
}

test "the chorus sings the written pitch" {
  pitch = each(47, 60, 69, 84)
  var block = List.filled(11_025, 0.0)
  add_chorus(Tone { start: 0, length: 11_025, pitch, syllable: none }, 0, edit block)
  expect [-2, -1, 0, 1, 2].max_by(off => strength(block, pitch + off)) == 0
}

test "he is in tune, and steady" {
  // At 440 Hz, 22 cycles take exactly 2,205 frames.
  block = solo(69)
  for frame in 2000..38_000 { expect (block[frame] - block[frame + 2205]).abs() < 1e-6 }
  rises = List.filled_by(22_050, at => block[5000 + at] < 0.0 <= block[5001 + at])
  expect rises.count(is_rise => is_rise) == 220
}

test "a note sounds the same however it's cut into blocks" {
  sung = Tone { start: 50, length: 900, pitch: 60, syllable: none }
  var whole = List.filled(1000, 0.0), halves = List.filled(1000, 0.0)
  add_chorus(sung, 0, edit whole)
  add_chorus(sung, 0, edit halves[..400])
  add_chorus(sung, 400, edit halves[400..])
  expect whole == halves
}

test "the words choose the vowel" {
  vowels =
    ["Pea", "root", "shin", "up", "hmm"].map(text => vowel_of(Syllable { text, ends_word: true }))
  expect vowels == [:eh, :oh, :ee, :oo, :ah]
}
