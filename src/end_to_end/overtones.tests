// Telling a board's pitch from its overtones and its bending.
import server/scenarios
import /src/main { with_tool }
import /src/studs { light_stud, stud }
import /src/synthetic { Blow, Wave, harmonics, recording_of, rising_harmonics }
import ./helpers {
  coarsely_recorded, expect_row, plain_ring, plain_row, record_board, report_lines, tapped_thrice,
  three_taps, unclear_advice, unclear_row, wood, write_sheet, write_sound,
}

test "a soft mallet's ring has no overtones, and the advice gives the cure" with scenarios {
  expect_row(recording_of(plain_ring, three_taps), plain_row)
  expect_row(recording_of(plain_ring[..1], three_taps), unclear_row)
}

test "sharp taps sort a long board" with scenarios {
  hit = Blow { time: 0.0, push: 0.0004, peak: 0.4 }
  long = tapped_thrice(rising_harmonics(463.0, 6), [hit], 11_025)
  hard = tapped_thrice(rising_harmonics(693.0, 6), [Blow { ..hit, push: 0.0002 }], 11_025)
  with_tool(() => {
    write_sheet([
      record_board("long", coarsely_recorded(long), "4.88 m,89 mm,38 mm,8.22 kg"),
      record_board("hard", coarsely_recorded(hard), "3.05 m,89 mm,38 mm,5.12 kg"),
    ])
    expect report_lines()[2..4].join("\n") == """
      long standard 10.17 9.86-10.48 0.0% 463 498 3/3 0 0 0
      hard standard 8.87 8.60-9.14 0.0% 693 496 3/3 0 0 0
      """
  })
}

test "a limp board whose odd harmonics are faint isn't sold as select" with scenarios {
  amplitudes = each([0.025, 0.3, 0.0, 0.15], [0.0, 0.3, 0.04, 0.15])
  sound = recording_of(harmonics(650.0, amplitudes, 0.008), three_taps + [(1.1, 1.0)])
  expect_row(sound, "A 4 0 0 4 {unclear_advice}")
}

test "a limp board whose odd harmonics die like a thud isn't sold as select" with scenarios {
  thuds: List<Wave> = [
    Wave { frequency: 650.0, amplitude: 0.4, damping_ratio: 0.09 },
    Wave { frequency: 1_950.0, amplitude: 0.1, damping_ratio: 0.09 },
  ]
  sound = recording_of(thuds + harmonics(1_300.0, [0.2, 0.1], 0.008), three_taps)
  expect_row(sound, unclear_row)
}

test "a limp board that rang true before the supports shifted isn't sold as select" with scenarios {
  free = recording_of(harmonics(650.0, [0.3, 0.3, 0.1, 0.05], 0.01), three_taps[..2])
  muffled = recording_of(harmonics(650.0, [0.0, 0.3, 0.0, 0.15], 0.01), three_taps)
  with_tool(() => {
    write_sheet(["A,{stud},free.wav;muffled.wav"])
    write_sound("free.wav", free)
    write_sound("muffled.wav", muffled)
    expect report_lines()[2].starts_with("A 5 0 0 0 a tap rang at half or a third of the pitch")
  })
}

test "a rotten board isn't sold as stiff" with scenarios {
  rotten = wood([(360.0, 0.022), (1_080.0, 0.3), (2_160.0, 0.15)])
  expect_row(recording_of(rotten, three_taps), unclear_row)
}

test "one faint bending tone doesn't keep a good board unsorted" with scenarios {
  bending = each((505.0, 0.009), (1_500.0, 0.015), (2_530.0, 0.02))
  expect_row(recording_of(plain_ring + wood([bending]), three_taps), plain_row)
}

test "a loud bending tone, or a faint pair, keeps a good board unsorted" with scenarios {
  bending = each(wood([(505.0, 0.03)]), wood([(505.0, 0.009), (1_500.0, 0.015)]))
  expect_row(recording_of(plain_ring + bending, three_taps), unclear_row)
}

test "bending just above the pitch doesn't lift a board into a better bin" with scenarios {
  bending: List<Wave> = [Wave { frequency: 1_100.0, amplitude: 0.25, damping_ratio: 0.008 }]
  sound = recording_of(bending + harmonics(1_070.0, [0.2, 0.15, 0.08], 0.008), three_taps)
  expect_row(sound, "A stiff 13.74 13.32-14.16 0.0% 1070 480 3/3 0 0 0", light_stud)
}
