// Decodes µ-law, and reads and writes 16-bit WAV files.
import io
import ./frames { sample_rate }

pub const header_size = 44
pub const sample_size = 2

pub fn from_mu_law(code: u8) -> i16 {
  bits = Int(~code)
  magnitude = ((((bits & 0x0f) << 3) + 0x84) << ((bits >> 4) & 7)) - 0x84
  i16(if bits >= 0x80 { -magnitude } else { magnitude })
}

// Whether some code decodes to this sample.
pub fn is_from_mu_law(sample: i16) -> Bool {
  biased = Int(sample).abs() + 0x84
  any exponent in 0..8 {
    biased % (8 << exponent) == (4 << exponent) and (biased >> exponent) is 0x84..=0xfc
  }
}

// Returns the samples as a WAV has them.
pub fn decode(codes: [u8]) -> List<u8> {
  var bytes = List.filled(codes.size * sample_size, u8(0))
  for index, code in codes {
    sample = u16.wrap(from_mu_law(code))
    bytes[sample_size * index] = u8.wrap(sample)
    bytes[sample_size * index + 1] = u8(sample >> 8)
  }

  bytes
}

pub fn sample_at(samples: [u8], index: Int) -> i16 {
  i16.wrap(samples.le16(sample_size * index) else panic("the caller has read that far"))
}

// `length` is the number of samples in each channel.
pub fn header(channels: Int, length: Int) -> List<u8> {
  block_size = sample_size * channels
  var bytes = concat(["RIFF"])
  bytes.put_le32(u32(header_size - 8 + block_size * length))
  bytes.extend("WAVEfmt ")
  bytes.put_le32(16)  // the size of the format's description
  bytes.put_le16(1)   // PCM
  bytes.put_le16(u16(channels))
  bytes.put_le32(sample_rate)
  bytes.put_le32(u32(block_size * sample_rate))
  bytes.put_le16(u16(block_size))
  bytes.put_le16(16)  // bits in a sample
  bytes.extend("data")
  bytes.put_le32(u32(block_size * length))
  bytes
}

// Where a file's samples begin. That's just after `header`, unless a tool has put tags before them.
// A damaged header doesn't move them.
pub fn samples_start(file: io.File) -> Int {
  var at = 12  // past "RIFF", the size and "WAVE"
  while file.read_exact(at, 8) is some(chunk) and chunk[..4].all(byte => byte is ' '..='~') {
    if chunk.starts_with("data") { return at + 8 }
    size = chunk.le32(4) else panic("there are eight bytes")
    at += 8 + Int(size).round_up(2)
  }

  header_size
}

// The channels have to be of one length.
pub fn interleave(channels: [List<i16>]) -> List<u8> {
  var bytes = List<u8>()
  for index in 0..channels[0].size {
    for channel in channels { bytes.put_le16(u16.wrap(channel[index])) }
  }

  bytes
}
