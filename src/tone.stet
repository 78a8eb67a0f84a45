// One note as it's heard. An instrument can work out any stretch of a tone by itself, which lets a
// song of any length be mixed a block at a time.
import ./measure { frames_per_second }
import ./song { Note, Syllable, Tempo }

// `start` and `length` are in frames, and `pitch` is a MIDI note number.
pub data Tone { start: Int, length: Int, pitch: Int, syllable: Syllable? }

pub fn of(note: Note, tempo: Tempo) -> Tone {
  Tone {
    start: measure.frame_of(note.start, tempo),
    length: measure.frame_of(note.length, tempo),
    pitch: note.spelling.pitch(),
    syllable: note.syllable,
  }
}

pub fn Tone.end(self) -> Int { @start + @length }

pub fn seconds(frames: Int) -> F64 { F64(frames) / F64(frames_per_second) }

// In hertz. A hundredth of a semitone is a cent.
pub fn frequency(pitch: Int, cents: F64 = 0.0) -> F64 {
  440.0 * F64(2).pow((F64(pitch - 69) + cents / 100.0) / 12.0)
}

// Rises smoothly from 0 to 1 as `elapsed` goes from 0 to `duration`, and then stays there.
pub fn ease(elapsed: F64, duration: F64) -> F64 {
  part = (elapsed / duration).clamp(0.0, 1.0)
  part * part * (3.0 - 2.0 * part)
}

expect frequency(69) == 440.0 and frequency(57) == 220.0
expect ease(-1.0, 2.0) == 0.0 and ease(1.0, 2.0) == 0.5 and ease(9.0, 2.0) == 1.0
