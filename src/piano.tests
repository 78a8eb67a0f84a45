const struck = Tone { start: 100, length: 44_100, pitch: 57, syllable: none }

fn played(seed: Int) -> List<F64> {
  var block = List.filled(45_000, 0.0)
  add(struck, seed, 0, edit block)
  block
}

fn power(samples: [F64]) -> F64 { samples.sum(sample => sample * sample) }

test "a string is loudest when it's struck, and is silent once it's damped" {
  block = played(1)
  expect power(block[..100]) == 0.0 and power(block[44_200..]) == 0.0
  expect power(block[100..5100]) > 4.0 * power(block[25_000..30_000]) > 0.0
}

test "a note carries on smoothly from one block to the next" {
  var halves = List.filled(45_000, 0.0)
  add(struck, 1, 0, edit halves[..9000])
  add(struck, 1, 9000, edit halves[9000..])
  for frame, sample in played(1) { expect (sample - halves[frame]).abs() < 1e-9 }
}

test "the seed changes the tuning" { expect played(1) != played(2) }
