// Recordings that can't be read, or are listed more than once.
import server/scenarios { write_file }
import /src/main { with_tool }
import /src/studs { light_stud, stud }
import /src/synthetic { chunk, format_fields, recording, wav_file, wav_of }
import /src/wav
import ./helpers { report_lines, three_taps, write_sheet, write_sound }

test "a bad recording sends just its own board to be retested" with scenarios {
  with_tool(() => {
    write_sheet([
      "A,{stud},gone.wav",
      "B,{stud},boards.csv",
      "C,{stud},../c.wav",
      "D,{light_stud},d.wav",
    ])
    write_sound("d.wav", recording(1_000.0, three_taps))
    lines = report_lines()
    expect lines[2].starts_with("D stiff 12.00")
    expect lines[6] == "A 0 0 0 0 yard/gone.wav: no such file or folder"
    expect lines[7] == "B 0 0 0 0 boards.csv: not a WAV file"
    expect lines[8] == "C 0 0 0 0 ../c.wav: not a path inside the folder"
  })
}

test "three good taps don't sort a board whose other recording is missing" with scenarios {
  names = each("a.wav;gone.wav", "gone.wav;a.wav")
  with_tool(() => {
    write_sheet(["A,{stud},{names}"])
    write_sound("a.wav", recording(1_000.0, three_taps))
    expect report_lines()[2] == "A 3 0 0 0 yard/gone.wav: no such file or folder"
  })
}

test "a recording that's listed twice sorts no board" with scenarios {
  with_tool(() => {
    write_sheet(["A,{stud},a.wav;a.wav;a.wav", "B,{stud},b.wav", "C,{stud},copy.wav"])
    write_sound("a.wav", recording(1_000.0, [(0.1, 1.0)]))
    for name in ["b.wav", "copy.wav"] { write_sound(name, recording(1_000.0, three_taps)) }
    expect report_lines()[..5].join("\n") == """
      RETEST
      Board Taps Clipped Double Unclear Why
      A 3 0 0 0 a.wav: the same recording is listed more than once
      B 3 0 0 0 b.wav: the same recording is listed more than once
      C 3 0 0 0 copy.wav: the same recording is listed more than once
      """
  })
}

test "a recording sorts no board if a row that can't be used lists it too" with scenarios {
  others = each("B,{stud},b.wav\nB,{stud},a.wav", "B,2.5 m,100 mm,40 mm,4.8,a.wav")
  with_tool(() => {
    write_sheet(["A,{stud},a.wav", others])
    write_sound("a.wav", recording(1_000.0, three_taps))
    lines = report_lines()
    expect lines[2] == "A 3 0 0 0 a.wav: the same recording is listed more than once"
    expect lines[3].starts_with("B 0 0 0 0 ") and not lines[3].contains(".wav")
  })
}

test "a recording sorts no board if another board lists it beside a missing file" with scenarios {
  with_tool(() => {
    write_sheet(["A,{stud},a.wav", "B,{stud},gone.wav;a.wav"])
    write_sound("a.wav", recording(1_000.0, three_taps))
    expect report_lines()[2] == "A 3 0 0 0 a.wav: the same recording is listed more than once"
  })
}

test "one tap doesn't agree with copies of itself that are tagged differently" with scenarios {
  file = wav_of(recording(1_000.0, [(0.1, 1.0)]))
  with_tool(() => {
    write_sheet(["A,{stud},a.wav;b.wav;c.wav"])
    for name in ["a.wav", "b.wav", "c.wav"] {
      write_file("yard/{name}", chunk("RIFF", concat([file[8..], chunk("id3 ", name)])))
    }

    expect report_lines()[2] == "A 3 0 0 0 a.wav: the same recording is listed more than once"
  })
}

test "the same samples are the same recording, however they're stored" with scenarios {
  original = wav_of(recording(1_000.0, three_taps, rate: 8_000))
  (tag, bits) = each((1, 16), (1, 24), (1, 32), (3, 32))
  gains: List<F64> = each([1.0], [1.0, 1.0], [0.0, 1.0])
  frames = wav.decode(original).samples.flat_map(sample => gains.flat_map(gain => {
    level = gain * sample
    whole = (level * 2.0.powi(31)).to_int() else panic("a sample is finite")
    word = if tag == 3 { F32(level).bits() } else { u32.wrap(whole) }
    copy word.le_bytes()[4 - bits / 8..]
  }))

  format = format_fields(u16(tag), u16(bits), channels: u16(gains.size))
  with_tool(() => {
    write_sheet(["A,{stud},a.wav", "B,{stud},b.wav"])
    write_file("yard/a.wav", original)
    write_file("yard/b.wav", wav_file(format, frames))
    expect report_lines().count(line => line.ends_with("is listed more than once")) == 2
  })
}
