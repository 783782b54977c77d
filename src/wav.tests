import math { tau }
import ./synthetic { format_fields, noise, recording, wav_file, with_offset }

test "reads each encoding" {
  expected = Sound { rate: 8_000, samples: [0.5, -1.0] }
  expect decode(wav_file(format_fields(1, 16), [0, 0x40, 0, 0x80])) == expected
  expect decode(wav_file(format_fields(1, 24), [0, 0, 0x40, 0, 0, 0x80])) == expected
  expect decode(wav_file(format_fields(1, 32), [0, 0, 0, 0x40, 0, 0, 0, 0x80])) == expected
  expect decode(wav_file(format_fields(3, 32), [0, 0, 0, 0x3f, 0, 0, 0x80, 0xbf])) == expected
}

test "reads the extensible format" {
  format = format_fields(0xfffe, 16) + [22, 0, 16, 0, 4, 0, 0, 0, 1, 0] + List.filled(14, u8(0))
  expect decode(wav_file(format, [0, 0x40])).samples == [0.5]
}

test "takes the loudest channel" {
  stereo = format_fields(1, 16, channels: 2)
  expect decode(wav_file(stereo, [0, 0x10, 0, 0xc0, 0, 0, 0, 0])).samples == [-0.5, 0.0]
  expect decode(wav_file(stereo, [0, 0x40, 0, 0x10, 0, 0, 0, 0])).samples == [0.5, 0.0]
}

fn float_file(channels: [List<F64>]) -> List<u8> {
  var frames = List<u8>()
  for at in 0..channels[0].size {
    for channel in channels { frames.put_le32(F32(channel[at]).bits()) }
  }

  wav_file(format_fields(3, 32, channels: u16(channels.size)), frames)
}

fn hum(size: Size, level: F64) -> List<F64> {
  List.filled_by(size, at => level * (tau * 60.0 * F64(at) / 8_000.0).sin())
}

test "the hum of an unplugged channel isn't louder than the taps" {
  taps = recording(1_000.0, [(1.0, 0.3), (2.0, 0.3), (3.0, 0.3)], rate: 8_000).samples
  expect decode(float_file([taps, hum(taps.size, 0.02)])) == decode(float_file([taps]))
}

test "no faint, steady sound outweighs a tap, however long the recorder runs" {
  tap = recording(1_000.0, [(each(0.01, 1.005, 20.0), 0.3)], rate: 8_000).samples
  steady = each(hum(tap.size, 0.02), noise(tap.size, 0.015), List.filled(tap.size, 0.02))
  chosen = decode(float_file(each([tap, steady], [steady, tap])))
  expect chosen.samples.max() == decode(float_file([tap])).samples.max()
}

test "no offset on either channel changes which is taken" {
  tap = recording(1_000.0, [(0.1, 0.3)], rate: 8_000)
  hiss = Sound { rate: 8_000, samples: noise(tap.samples.size, 0.001) }
  tapped = with_offset(tap, each(0.0, 0.01, -0.2)).samples
  spare = with_offset(hiss, each(0.0, -0.1, 0.5)).samples
  chosen = decode(float_file(each([tapped, spare], [spare, tapped])))
  expect chosen.samples.max() == decode(float_file([tapped])).samples.max()
}

test "refuses what it can't read" {
  good = wav_file(format_fields(1, 16), [0, 0, 0, 0])
  expect decode("RIFF") fails :not_wav
  expect decode(good[..good.size - 2]) fails :damaged
  expect decode(wav_file(format_fields(1, 16), [0, 0, 0])) fails :damaged
  expect decode(wav_file(format_fields(1, 16, channels: 0), [])) fails :damaged
  expect decode(wav_file(format_fields(1, 16, rate: 0), [])) fails :damaged
  expect decode(wav_file(format_fields(3, 32), [0, 0, 0xc0, 0x7f])) fails :damaged
  expect decode(wav_file(format_fields(7, 8), [0])) fails :unsupported
}

test "a file with a damaged byte is read or refused" (position: u8, byte: u8) {
  var file = wav_file(format_fields(3, 32, channels: 2), List.filled(16, u8(0x3f)))
  file[Int(position) % file.size] = byte
  sound = decode(file) catch _ { return }
  expect sound.samples.all(sample => sample.is_finite())
}
