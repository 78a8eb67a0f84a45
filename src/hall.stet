// The echo of a school hall, as a Schroeder reverberator: echoes side by side, and then diffusers
// in a row.

// Sound that has died away is dropped, since arithmetic on the tiniest floats is very slow.
fn audible(sample: F64) -> F64 {
  if sample.abs() < 1e-12 { 0.0 } else { sample }
}

// A loop of sound that comes round again after its size in frames.
type Loop { samples: List<F64>, at: Size = 0, muffled: F64 = 0.0 }

fn Loop.new(frames: Size) -> Loop { Loop { samples: List.filled(frames, 0.0) } }

fn Loop.advance(edit self, sample: F64) {
  @samples[@at] = audible(sample)
  @at = if @at + 1 == @samples.size { 0 } else { @at + 1 }
}

// Each time around, the sound comes back quieter and duller.
fn Loop.echo(edit self, input: F64) -> F64 {
  output = @samples[@at]
  @muffled = audible(0.65 * output + 0.35 * @muffled)
  @advance(input + 0.8 * @muffled)
  output
}

fn Loop.diffuse(edit self, input: F64) -> F64 {
  delayed = @samples[@at]
  stored = input + 0.5 * delayed
  @advance(stored)
  delayed - 0.5 * stored
}

pub type Hall { echoes: List<Loop>, diffusers: List<Loop> }

// The sizes are primes, so that the echoes don't fall in step and ring.
pub fn Hall.new() -> Hall {
  Hall {
    echoes: [1117, 1277, 1423, 1559, 1693, 1871].map(frames => Loop(frames)),
    diffusers: [557, 337, 223].map(frames => Loop(frames)),
  }
}

// Takes the next frame of sound, and returns what the walls add to it.
pub fn Hall.reflect(edit self, input: F64) -> F64 {
  var output = 0.0
  for edit each in @echoes { output += each.echo(input) }
  for edit each in @diffusers { output = each.diffuse(output) }
  0.075 * output
}

test "a clap echoes, and has died away after a second and a half" {
  var room = Hall(), heard = List<F64>()
  for frame in 0..70_000 {
    heard.push(room.reflect(if frame == 0 { 1.0 } else { 0.0 }).abs())
  }

  expect heard[4000..8000].any(level => level > 0.001)
  expect heard[66_150..].all(level => level < 1.0 / 65_536.0)
}
