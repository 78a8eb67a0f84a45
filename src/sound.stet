// Mixes a performance into a WAV file, a block at a time. Everyone is in the middle, apart from the
// broccoli, who is some way to the right.
import ./accompaniment
import ./hall { Hall }
import ./measure
import ./performance { Performance }
import ./piano
import ./tone { Tone }
import ./voices
import ./wav { FrameCount }

const block_frames = 16_384

// The recording goes on this long after the last note, while the hall goes quiet.
const tail_frames = measure.frames_per_second * 3 / 2

const broccoli_left = 0.7
const broccoli_right = 1.25

// The performance doesn't fit in a WAV file.
pub data TooLong {}

// One performer's tones in order of their starts, and how many of them are over.
type Part { tones: List<Tone>, finished: Size = 0 }

// Returns the tones that may be heard in the frames `first..end`. Calls have to go forward in time.
fn Part.heard_in(edit self, first: Int, end: Int) -> List<Tone> {
  while @finished < @tones.size and @tones[@finished].end() <= first { @finished += 1 }
  waiting = @tones[@finished..]
  copy waiting[..waiting.partition_point(each => each.start < end)]
}

pub type Recording {
  frames: FrameCount,
  seed: Int,
  piano: Part,
  chorus: Part,
  broccoli: Part,
  hall: Hall,
}

pub fn Recording.new(night: Performance) -> Recording {
  tempo = night.song.tempo
  Recording {
    frames: FrameCount.of(measure.frame_of(night.end(), tempo) + tail_frames) else fail TooLong {},
    seed: night.song.seed,
    piano: Part { tones: accompaniment.arrange(night).map(strike => piano.tone_of(strike, tempo)) },
    chorus: Part { tones: night.song.notes.map(note => tone.of(note, tempo)) },
    broccoli: Part { tones: night.his_notes().map(note => tone.of(note, tempo)) },
    hall: Hall(),
  }
}

fn Recording.mix(edit self, first: Int, end: Int) -> List<u8> {
  var middle = List.filled(end - first, 0.0), aside = List.filled(end - first, 0.0)
  for struck in @piano.heard_in(first, end) { piano.add(struck, @seed, first, edit middle) }
  for sung in @chorus.heard_in(first, end) { voices.add_chorus(sung, first, edit middle) }
  for sung in @broccoli.heard_in(first, end) { voices.add_broccoli(sung, first, edit aside) }

  var bytes = List<u8>()
  for at, him in aside {
    others = middle[at] + @hall.reflect(middle[at] + him)
    wav.put_frame(edit bytes, others + broccoli_left * him, others + broccoli_right * him)
  }

  bytes
}

// Passes the WAV file to `add`, in pieces.
pub fn Recording.write<E>(take self, add: fn([u8]) fails E) {
  var playing = self
  add(wav.header(playing.frames))
  for first in 0..playing.frames by block_frames {
    add(playing.mix(first, min(first + block_frames, playing.frames)))
  }
}
