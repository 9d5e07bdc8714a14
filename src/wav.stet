// Writes audio as a WAV file, with one channel of 16-bit samples.
import ./kinds { SampleRate }

const header_size = 44

// The file's size, less 8 bytes, has to fit in 32 bits.
pub type Length = Int where 0 <= it <= ((1 << 32) - 1 - (header_size - 8)) / 2

pub fn header(rate: SampleRate, length: Length) -> List<u8> {
  var bytes = copy "RIFF".bytes
  bytes.put_le32(u32(header_size - 8 + 2 * length))
  bytes.extend("WAVEfmt ")
  bytes.put_le32(16)  // the size of the next six fields
  bytes.put_le16(1)   // uncompressed
  bytes.put_le16(1)   // channels
  bytes.put_le32(u32(rate))
  bytes.put_le32(u32(2 * rate))  // bytes in a second
  bytes.put_le16(2)              // bytes in a sample
  bytes.put_le16(16)             // bits in a sample
  bytes.extend("data")
  bytes.put_le32(u32(2 * length))
  bytes
}

// Samples beyond -1 and 1 are clipped, as a real speaker would clip them.
pub fn encode(samples: [F32]) -> List<u8> {
  var bytes = List<u8>()
  bytes.put_le16s(samples, sample => u16.wrap(quantized(sample)))
  bytes
}

fn quantized(sample: F32) -> Int {
  if sample.is_nan() { 0 } else { (sample * 32767.0).round().to_int_clamped(-32767, 32767) }
}

test "a header, worked by hand" {
  expect header(8000, 3) == concat([
    "RIFF",
    [42, 0, 0, 0],
    "WAVEfmt ",
    [16, 0, 0, 0, 1, 0, 1, 0],
    [0x40, 0x1f, 0, 0, 0x80, 0x3e, 0, 0, 2, 0, 16, 0],
    "data",
    [6, 0, 0, 0],
  ])
}

test "samples are rounded and clipped, and NaN is silence" {
  expect encode([0.0, 0.5, -1.0, 7.0, F32.nan()]) == [0, 0, 0, 0x40, 1, 0x80, 0xff, 0x7f, 0, 0]
}
