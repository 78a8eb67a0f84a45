// The WAV format, for 16-bit stereo.
import ./measure { frames_per_second }

const bytes_per_frame = 4
const header_bytes_counted = 36

// A WAV file states its size in 32 bits, which is enough for about six and three quarter hours.
const max_frames = (0xffff_ffff - header_bytes_counted) / bytes_per_frame

pub type FrameCount = Int where 0 <= it <= max_frames

pub fn header(frames: FrameCount) -> List<u8> {
  var bytes = copy "RIFF".bytes
  bytes.put_le32(u32(header_bytes_counted + frames * bytes_per_frame))
  bytes.extend("WAVEfmt ")
  bytes.put_le32(16)  // The size of the format's description.
  bytes.put_le16(1)   // Uncompressed.
  bytes.put_le16(2)   // Channels.
  bytes.put_le32(frames_per_second)
  bytes.put_le32(frames_per_second * bytes_per_frame)
  bytes.put_le16(bytes_per_frame)
  bytes.put_le16(16)  // Bits in a sample.
  bytes.extend("data")
  bytes.put_le32(u32(frames * bytes_per_frame))
  bytes
}

// Full scale is from -1 to 1, and anything louder clips.
pub fn put_frame(edit bytes: List<u8>, left: F64, right: F64) {
  for level in [left, right] {
    bytes.put_le16(u16.wrap((level * 32_767.0).round().to_int_clamped(-32_767, 32_767)))
  }
}

test "the header gives both sizes, up to the largest" {
  expect header(10).size == 44 and header(10).le32(4) == 76 and header(10).le32(40) == 40
  expect header(max_frames).le32(4) == 0xffff_fffc
}

test "a frame is two little-endian samples" {
  var bytes = List<u8>()
  put_frame(edit bytes, 0.5, -2.0)
  expect bytes == [0x00, 0x40, 0x01, 0x80]
}
