// Turns ticks into time in the sound, and into distance on the score.
import ./song { Tempo, ticks_per_beat }

pub const frames_per_second = 44_100

// A tick is rounded to whole frames once, here, so that equal delays are always equally long.
pub fn frames_per_tick(tempo: Tempo) -> Int {
  ticks_per_minute = tempo * ticks_per_beat
  (60 * frames_per_second + ticks_per_minute / 2) / ticks_per_minute
}

// The frame of the sound at which a tick begins.
pub fn frame_of(tick: Int, tempo: Tempo) -> Int { tick * frames_per_tick(tempo) }

const first_x = 190
const units_per_tick = 44

// How far across the score a tick is drawn.
pub fn x_of(tick: Int) -> Int { first_x + tick * units_per_tick }

// Anywhere in a song, a distance on the score stands for the same time in the sound, exactly.
pub proof fn distance_matches_delay(cue: u32, entrance: u32, tempo: Tempo) {
  claim (x_of(entrance) - x_of(cue)) * frames_per_tick(tempo)
    == (frame_of(entrance, tempo) - frame_of(cue, tempo)) * units_per_tick
  claim if cue < entrance {
    x_of(cue) < x_of(entrance) and frame_of(cue, tempo) < frame_of(entrance, tempo)
  }
}

// Says how long some whole beats last, as in "3 beats (1.50 s)".
pub fn describe(ticks: Int, tempo: Tempo) -> Text {
  seconds = F64(frame_of(ticks, tempo)) / F64(frames_per_second)
  "{(ticks / ticks_per_beat).with_noun("beat", "beats")} ({seconds.to_fixed(2)} s)"
}

expect describe(2, 60) == "1 beat (1.00 s)"
expect describe(6, 120) == "3 beats (1.50 s)"

test "rounding changes no tempo by more than one part in ten thousand" (tempo: Tempo) {
  minute = 60 * frames_per_second
  expect (frame_of(tempo * ticks_per_beat, tempo) - minute).abs() <= minute / 10_000
}
