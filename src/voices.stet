// The singers: a reedy chorus that wavers, and one small voice that doesn't.
import math { tau }
import ./song { Syllable }
import ./tone { Tone, ease, frequency, seconds }

// The two lowest resonances of a child's mouth, in hertz.
table Vowel | first: F64 | second: F64 {
  ah        | 950.0      | 1500.0
  eh        | 620.0      | 2300.0
  ee        | 400.0      | 2900.0
  oh        | 600.0      | 1000.0
  oo        | 430.0      | 950.0
}

// Goes by the first vowel that's written. Without one, they sing "ah".
fn vowel_of(syllable: Syllable?) -> Vowel {
  sung = syllable else return :ah
  for letter in sung.text.lower_ascii().bytes {
    match letter {
      'a' => return :ah
      'e' => return :eh
      'i' | 'y' => return :ee
      'o' => return :oh
      'u' => return :oo
      else => {}
    }
  }

  :ah
}

// The harmonics fade as 1 / n^rolloff, and the even ones are scaled by `even`, as a reed's are.
data Timbre { rolloff: F64, even: F64 }

const reedy = Timbre { rolloff: 0.8, even: 0.55 }
const pure = Timbre { rolloff: 2.3, even: 1.0 }
const highest_hertz = 6000.0
const wave_size = 512

// One cycle of a voice, with a root mean square of 1.
type Wave { samples: [F64; wave_size] }

fn resonance(hertz: F64, center: F64, width: F64) -> F64 {
  1.0 / (1.0 + ((hertz - center) / width).powi(2))
}

fn Wave.new(timbre: Timbre, vowel: Vowel, hertz: F64) -> Wave {
  var samples = [0.0; wave_size], power = 0.0, harmonic = 1
  while F64(harmonic) * hertz < highest_hertz {
    n = F64(harmonic)
    mouth = 0.3
      + resonance(n * hertz, vowel.first, 180.0)
      + 0.8 * resonance(n * hertz, vowel.second, 260.0)
    strength = mouth / n.pow(timbre.rolloff) * if harmonic % 2 == 0 { timbre.even } else { 1.0 }
    power += strength * strength / 2.0

    // Scattering the phases by n * n keeps the harmonics from piling up into one tall peak.
    for at in 0..wave_size {
      samples[at] += strength * (tau * n * F64(at) / F64(wave_size) + n * n).sin()
    }

    harmonic += 1
  }

  for edit sample in samples { sample /= power.sqrt() }
  Wave { samples }
}

fn Wave.at(self, cycles: F64) -> F64 {
  position = cycles * F64(wave_size)
  whole = position.floor()
  index = whole.to_int() else panic("a tone has a finite number of cycles")
  before = @samples[index.floor_mod(wave_size)]
  before + (@samples[(index + 1).floor_mod(wave_size)] - before) * (position - whole)
}

data Singer {
  timbre: Timbre,
  loudness: F64,
  attack: F64,         // In seconds.
  semitones: Int = 0,  // How far from the written pitch.
  cents: F64 = 0.0,    // How far out of tune.
  waver_hertz: F64 = 5.0,
  waver_depth: F64 = 0.0,  // As a fraction of the frequency.
}

const chorus = [
  Singer { timbre: reedy, loudness: 0.066, attack: 0.04, waver_hertz: 5.3, waver_depth: 0.004 },
  Singer {
    timbre: reedy,
    loudness: 0.04,
    attack: 0.07,
    cents: 8.0,
    waver_hertz: 6.1,
    waver_depth: 0.006,
  },
  Singer {
    timbre: reedy,
    loudness: 0.04,
    attack: 0.09,
    cents: -9.0,
    waver_hertz: 4.6,
    waver_depth: 0.005,
  },
  // The teacher helps, an octave down.
  Singer { timbre: reedy, loudness: 0.027, attack: 0.06, semitones: -12, waver_depth: 0.004 },
]

const broccoli = Singer { timbre: pure, loudness: 0.085, attack: 0.025 }

// A sung note fades within its own length, so it never runs into the next one.
const release = 0.06

// Adds the singer's part of `sung` to `block`, which begins at the frame `first`.
fn Singer.sing(self, sung: Tone, first: Int, edit block: [F64]) {
  hertz = frequency(sung.pitch + @semitones, @cents)
  wave = Wave(@timbre, vowel_of(sung.syllable), hertz)
  waver_speed = tau * @waver_hertz
  for frame in max(sung.start, first)..min(sung.end(), first + block.size) {
    elapsed = seconds(frame - sung.start)
    drift = @waver_depth * (waver_speed * seconds(frame)).sin() / waver_speed
    envelope = ease(elapsed, @attack) * ease(seconds(sung.end() - frame), release)
    block[frame - first] += @loudness * envelope * wave.at(hertz * (elapsed + drift))
  }
}

pub fn add_chorus(sung: Tone, first: Int, edit block: [F64]) {
  for singer in chorus { singer.sing(sung, first, edit block) }
}

pub fn add_broccoli(sung: Tone, first: Int, edit block: [F64]) {
  broccoli.sing(sung, first, edit block)
}
