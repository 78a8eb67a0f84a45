// Mixes a performance into a WAV file, a block at a time. Everyone is in the middle, apart from the
// broccoli, who is some way to the right.
import ./accompaniment
import ./hall { Hall }
import ./measure
import ./performance { Entrance, Performance, is_answered, is_echo }
import ./piano
import ./song { Note, Tempo, has_line, shares_line, ticks_per_beat }
import ./tone { Tone }
import ./voices
import ./wav { FrameCount }

const block_frames = 16_384

// The recording goes on this long after the last note, while the hall goes quiet.
const tail_frames = measure.frames_per_second * 3 / 2

const broccoli_left = 0.7
const broccoli_right = 1.25

// The performance doesn't fit in a WAV file.
pub data TooLong {}

// One performer's tones in order of their starts, and how many of them are over.
type Part { tones: List<Tone>, finished: Size = 0 }

// Returns the tones that may be heard in the frames `first..end`. Calls have to go forward in time.
fn Part.heard_in(edit self, first: Int, end: Int) -> List<Tone> {
  while @finished < @tones.size and @tones[@finished].end() <= first { @finished += 1 }
  waiting = @tones[@finished..]
  copy waiting[..waiting.partition_point(each => each.start < end)]
}

pub type Recording {
  frames: FrameCount,
  seed: Int,
  piano: Part,
  chorus: Part,
  broccoli: Part,
  hall: Hall,
}

// There's a tone for each note, at its time, for its length, and with its pitch and its syllable.
spec fn sings(tones: [Tone], notes: [Note], tempo: Tempo) -> Bool {
  tones.size == notes.size and every i, note in notes {
    tones[i].start == note.start * measure.frames_per_tick(tempo)
      and tones[i].length == note.length * measure.frames_per_tick(tempo)
      and tones[i].pitch == note.spelling.pitch()
      and tones[i].syllable == note.syllable
  }
}

// The chorus begins a note on the cue, and he begins the same one just his lateness after them.
spec fn is_heard_late(entrance: Entrance, chorus: [Tone], broccoli: [Tone], tempo: Tempo) -> Bool {
  tick = measure.frames_per_tick(tempo)
  any theirs in chorus {
    theirs.start == entrance.cue.start * tick and any his in broccoli {
      his.pitch == theirs.pitch
        and his.start - theirs.start == entrance.late * ticks_per_beat * tick
    }
  }
}

proof fn delay_is_heard(
  entrance: Entrance,
  tune: [Note],
  curtain: Int,
  sung: [Note],
  chorus: [Tone],
  broccoli: [Tone],
  tempo: Tempo,
) {
  require has_line(entrance.cue), entrance.cue.start < curtain
  require shares_line(entrance.cue, tune, curtain), is_answered(entrance, sung)
  require sings(chorus, tune, tempo), sings(broccoli, sung, tempo)
  claim is_heard_late(entrance, chorus, broccoli, tempo)
}

// How long the recording is, or none if it's too long for a WAV file.
pub fn frame_count(night: Performance) -> FrameCount? {
  FrameCount.of(measure.frame_of(night.end(), night.song.tempo) + tail_frames)
}

pub fn Recording.new(night: Performance) -> Recording {
  claim if succeeds {
    sings(result.chorus.tones, night.song.notes, night.song.tempo)
      and sings(result.broccoli.tones, night.his_notes(), night.song.tempo)
  }

  claim if succeeds {
    every entrance in night.entrances {
      is_heard_late(entrance, result.chorus.tones, result.broccoli.tones, night.song.tempo)
    }
  } by {
    delay_is_heard(
      entrance,
      night.song.notes,
      night.song.curtain,
      night.his_notes(),
      result.chorus.tones,
      result.broccoli.tones,
      night.song.tempo,
    )
  }

  // The recording doesn't stop before he does.
  claim if succeeds {
    every his in result.broccoli.tones { his.start + his.length < result.frames }
  }

  tempo = night.song.tempo
  Recording {
    frames: frame_count(night) else fail TooLong {},
    seed: night.song.seed,
    piano: Part { tones: accompaniment.arrange(night).map(strike => piano.tone_of(strike, tempo)) },
    chorus: Part { tones: night.song.notes.map(note => tone.of(note, tempo)) },
    broccoli: Part { tones: night.his_notes().map(note => tone.of(note, tempo)) },
    hall: Hall(),
  }
}

fn Recording.mix(edit self, first: Int, end: Int) -> List<u8> {
  var middle = List.filled(end - first, 0.0), aside = List.filled(end - first, 0.0)
  for struck in @piano.heard_in(first, end) { piano.add(struck, @seed, first, edit middle) }
  for sung in @chorus.heard_in(first, end) { voices.add_chorus(sung, first, edit middle) }
  for sung in @broccoli.heard_in(first, end) { voices.add_broccoli(sung, first, edit aside) }

  var bytes = List<u8>()
  for at, him in aside {
    others = middle[at] + @hall.reflect(middle[at] + him)
    wav.put_frame(edit bytes, others + broccoli_left * him, others + broccoli_right * him)
  }

  bytes
}

// Passes the WAV file to `add`, in pieces.
pub fn Recording.write<E>(take self, add: fn([u8]) fails E) {
  var playing = self
  add(wav.header(playing.frames))
  for first in 0..playing.frames by block_frames {
    add(playing.mix(first, min(first + block_frames, playing.frames)))
  }
}
