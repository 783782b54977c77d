// Reads the sound in a WAV file.
import cursor
import math
import ./offset { offset_of }

// One channel, in which full scale is 1. The rate is in samples a second.
pub data Sound { rate: Int, samples: List<F64> } where rate >= 1

pub table Problem | message: Str {
  not_wav         | "not a WAV file"
  damaged         | "the WAV file is damaged or cut short"
  unsupported     | "the samples aren't 16, 24 or 32-bit PCM, or 32-bit floats"
}

table Encoding | size: Int {
  int16        | 2
  int24        | 3
  int32        | 4
  float32      | 4
}

data Format { encoding: Encoding, channels: Int, rate: Int }

const pcm_tag = 1
const float_tag = 3
const extensible_tag = 0xfffe

// Returns the loudest channel. Mixing the channels could cancel a tone, or hide clipping.
pub fn decode(file: [u8]) -> Sound {
  if not file.starts_with("RIFF") or file.slice(8, 12) != "WAVE".bytes { fail Problem.not_wav }
  (format, frames) = (
    read_format(find_chunk(file, "fmt ")),
    find_chunk(file, "data"),
  ) catch cursor.Error(_) {
    fail Problem.damaged
  }

  if frames.size % format.frame_size() != 0 { fail Problem.damaged }

  var samples = read_channel(frames, format, 0)
  for channel in 1..format.channels {
    other = read_channel(frames, format, channel)
    if loudness(other, format.rate) > loudness(samples, format.rate) { samples = other }
  }

  Sound { rate: format.rate, samples }
}

// A ring is loud for about a fiftieth of a second.
const moments_per_second = 50

// The energy of the loudest moment. Over a whole recording, a faint hum would outweigh the taps.
fn loudness(samples: [F64], rate: Int) -> F64 {
  moments = samples.chunks(rate.ceil_div(moments_per_second))
  offset = offset_of(samples)
  moments.map(moment => math.sum_of(moment, sample => (sample - offset).powi(2))).max() else 0.0
}

fn find_chunk(file: [u8], wanted: Str) -> [u8] {
  var reader = cursor.new(file)
  _ = reader.bytes(12)
  loop {
    name = reader.bytes(4)
    body = reader.bytes(Int(reader.le32()))
    if name == wanted.bytes { return body }
    _ = reader.bytes(body.size % 2)  // A chunk is padded to an even size.
  }
}

fn read_format(chunk: [u8]) -> Format {
  var reader = cursor.new(chunk)
  var tag = reader.le16()
  channels = Int(reader.le16())
  rate = Int(reader.le32())
  _bytes_per_second = reader.le32()
  frame_size = Int(reader.le16())
  bits = reader.le16()
  if tag == extensible_tag {
    _speaker_layout = reader.bytes(8)
    tag = reader.le16()
  }

  encoding = encoding_of(tag, bits) else fail Problem.unsupported
  format = Format { encoding, channels, rate }
  if channels == 0 or rate == 0 or frame_size != format.frame_size() { fail Problem.damaged }
  format
}

table encoding_of(tag: u16, bits: u16) -> Encoding? {
  wav.pcm_tag   | 16 => :int16
  wav.pcm_tag   | 24 => :int24
  wav.pcm_tag   | 32 => :int32
  wav.float_tag | 32 => :float32
  _             | _  => none
}

fn Format.frame_size(self) -> Int { @channels * @encoding.size }

fn read_channel(frames: [u8], format: Format, channel: Int) -> List<F64> {
  size = format.encoding.size
  var samples = List<F64>()
  samples.reserve(frames.size / format.frame_size())
  for frame in frames.chunks(format.frame_size()) {
    sample = format.encoding.read(frame[channel * size..(channel + 1) * size])
    if not sample.is_finite() { fail Problem.damaged }
    samples.push(sample)
  }

  samples
}

fn Encoding.read(self, bytes: [u8]) -> F64 {
  // Filling the word from the top puts every size of integer on the same scale.
  var word: u32 = 0
  for byte in bytes { word = (word >> 8) | (u32(byte) << 24) }
  match self {
    :int16 | :int24 | :int32 => F64(i32.wrap(word)) / 2_147_483_648.0
    :float32 => F64(F32.from_bits(word))
  }
}
