// The school's upright piano, which was last tuned some time ago.
import math { pi, tau }
import random
import ./accompaniment { Strike }
import ./measure
import ./song { Tempo }
import ./tone { Tone, ease, frequency, seconds }

// The dampers are worn, so a string rings on this long after its key is let go.
const damper_frames = measure.frames_per_second / 4

const partials = 9
const loudness = 0.033
const inaudible = 1e-6

pub fn tone_of(strike: Strike, tempo: Tempo) -> Tone {
  Tone {
    start: measure.frame_of(strike.start, tempo),
    length: measure.frame_of(strike.length, tempo) + damper_frames,
    pitch: strike.pitch,
    syllable: none,
  }
}

// Adds a fading sine wave to `samples`, which begin `elapsed` seconds after it did. It's a point
// that spirals inward, which takes four multiplications a frame and no sine.
fn add_partial(hertz: F64, strength: F64, decay: F64, elapsed: F64, edit samples: [F64]) {
  radius = strength * (-decay * elapsed).exp()
  if radius < inaudible { return }
  turn = tau * hertz * seconds(1)
  shrink = (-decay * seconds(1)).exp()
  (step_x, step_y) = (shrink * turn.cos(), shrink * turn.sin())
  var x = radius * (tau * hertz * elapsed).cos(), y = radius * (tau * hertz * elapsed).sin()
  for edit sample in samples {
    sample += y
    next_x = x * step_x - y * step_y
    y = x * step_y + y * step_x
    x = next_x
  }
}

// Adds `struck` to `block`, which begins at the frame `first`. The seed says how each key's two
// strings have drifted apart.
pub fn add(struck: Tone, seed: Int, first: Int, edit block: [F64]) {
  from = max(struck.start, first)
  end = min(struck.end(), first + block.size)
  if from >= end { return }

  var strings = List.filled(end - from, 0.0), drift = random.stream(seed, struck.pitch)
  for cents in [-1.0 - 4.0 * drift.float(), 1.0 + 4.0 * drift.float()] {
    hertz = frequency(struck.pitch, cents)
    for partial in 1..=partials {
      n = F64(partial)

      // A stiff string's partials are a little sharp, and the hammer, a seventh of the way along,
      // strikes some more than others. The high ones fade first.
      sharpness = (1.0 + 0.0003 * n * n).sqrt()
      strength = 2.0 * (pi * n / 7.3).sin().abs() / n.pow(1.6)
      decay = (1.0 + 0.75 * n) * (hertz / 260.0).sqrt()
      add_partial(
        n * hertz * sharpness,
        strength,
        decay,
        seconds(from - struck.start),
        edit strings,
      )
    }
  }

  for at, sample in strings {
    frame = from + at
    hammer = ease(seconds(frame - struck.start), 0.004)
    damper = ease(seconds(struck.end() - frame), seconds(damper_frames))
    block[frame - first] += loudness * hammer * damper * damper * sample
  }
}
