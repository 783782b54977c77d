// What a recorder does to the sound: offsets, clipping and low-cut filters.
import server/scenarios
import /src/main { with_tool }
import /src/synthetic {
  Blow, Wave, hammered, harmonics, recording, recording_of, rising_harmonics, through_recorder,
  with_offset,
}
import ./helpers {
  coarsely_recorded, expect_row, plain_ring, plain_row, record_board, report_lines, tapped_thrice,
  three_taps, unclear_row, wood, write_sheet,
}

test "an offset doesn't get a limp board sold as select" with scenarios {
  limp = wood([(640.0, 0.004), (1_280.0, 0.03), (2_560.0, 0.025)])
  expect_row(with_offset(recording_of(limp, three_taps), each(0.0, 0.005)), unclear_row)
}

test "an offset doesn't make a quiet ring unclear" with scenarios {
  quiet = recording_of(plain_ring, three_taps.map(((time, _)) => (time, 0.1)))
  expect_row(with_offset(quiet, each(0.0, 0.01)), plain_row)
}

test "a coarse recorder with an offset of half its scale changes no board's row" with scenarios {
  bounced = three_taps + three_taps.map(((time, _)) => (time + 0.05, 0.3))
  (waves, hits, row): (List<Wave>, [(F64, F64)], Str) = each(
    (plain_ring, three_taps, plain_row),
    (plain_ring + wood([(505.0, 0.009)]), three_taps, plain_row),
    (plain_ring + wood([(1_500.0, 0.015)]), three_taps, plain_row),
    (plain_ring + wood([(2_530.0, 0.02)]), three_taps, plain_row),
    (plain_ring + wood([(505.0, 0.03)]), three_taps, unclear_row),
    (plain_ring + wood([(505.0, 0.009), (1_500.0, 0.015)]), three_taps, unclear_row),
    (wood([(360.0, 0.022), (1_080.0, 0.3), (2_160.0, 0.15)]), three_taps, unclear_row),
    (wood([(640.0, 0.032), (1_280.0, 0.24), (2_560.0, 0.2)]), three_taps, unclear_row),
    (wood([(1_000.0, 0.3)]), three_taps, unclear_row),
    (plain_ring, bounced, "A 3 0 3 0 fewer than three clean taps"),
  )
  expect_row(coarsely_recorded(recording_of(waves, hits, rate: 11_025)), row)
}

test "taps that were clipped and then filtered are counted, and sort no board" with scenarios {
  sound = recording(1_000.0, [(0.1, 2.0), (0.3, 0.8), (0.5, 2.5), (0.7, 0.9)], 44_100)
  filtered = through_recorder(sound, ceiling: 0.6, cutoff: 20.0, poles: 1)
  expect_row(filtered, "A 4 2 0 0 fewer than three clean taps")
}

test "clipped taps sort no board behind a low-cut filter of 150 Hz" with scenarios {
  (length, frequency) = each((2.44, 1_025.0), (4.88, 500.0))
  hit = Blow { time: 0.0, push: 0.0004, peak: 0.8 }
  sound = tapped_thrice(harmonics(frequency, [1.0, 0.5, 0.2], 0.01), [hit], 48_000)
  expect_row(
    through_recorder(sound, 0.4, cutoff: 150.0, poles: 2),
    "A 3 3 0 0 fewer than three clean taps",
    "{length} m,89 mm,38 mm,6 kg",
  )
}

test "sharp taps sort a board behind a gentle low-cut filter" with scenarios {
  hit = Blow { time: 0.0, push: 0.0004, peak: 0.4 }
  sound = tapped_thrice(rising_harmonics(450.0, 8), [hit], 48_000)
  expect_row(
    through_recorder(sound, 1.0, cutoff: 40.0, poles: 1),
    "A utility 7.38 7.16-7.61 0.0% 450 500 3/3 0 0 0",
    "4.27 m,89 mm,38 mm,7.22 kg",
  )
}

test "a low-cut filter doesn't make double hits of five clean taps" with scenarios {
  blows = List.filled_by(5, i => Blow { time: 0.1 + 0.5 * F64(i), push: 0.0004, peak: 0.4 })
  sound = hammered(harmonics(500.0, [1.0, 0.5, 0.2], 0.01), blows)
  expect_row(
    through_recorder(sound, 1.0, cutoff: 150.0, poles: 2),
    "A stiff 11.91 11.54-12.27 0.0% 500 500 5/5 0 0 0",
    "4.88 m,89 mm,38 mm,8.252 kg",
  )
}

test "behind a low-cut filter, clean taps sort a board and bounced ones don't" with scenarios {
  (length, weight, frequency, figures) = each(
    (4.88, 8.42, 500.0, "stiff 12.15 11.78-12.52 0.0% 500 510"),
    (4.27, 7.54, 610.0, "stiff 14.17 13.74-14.60 0.0% 610 522"),
    (4.88, 7.91, 440.0, "standard 8.84 8.57-9.11 0.0% 440 479"),
    (4.88, 8.43, 558.0, "select 15.15 14.69-15.61 0.0% 558 511"),
    (2.44, 4.16, 1_025.0, "stiff 12.61 12.23-13.00 0.0% 1025 504"),
  )
  (cutoff, poles) = each((150.0, 2), (120.0, 2), (80.0, 1))
  rate = each(11_025, 48_000)
  hit = Blow { time: 0.0, push: 0.0004, peak: 0.4 }
  boards: List<(Text, List<Blow>)> = [
    ("clean", [hit]),
    ("dull", [hit, Blow { time: 0.015, push: 0.0008, peak: 0.12 }]),
    ("sharp", [hit, Blow { ..hit, time: 0.008, peak: 0.2 }]),
  ]
  with_tool(() => {
    write_sheet(boards.map(((label, tap)) => {
      sound = tapped_thrice(harmonics(frequency, [1.0, 0.5, 0.2], 0.01), tap, rate)
      board = "{length} m,89 mm,38 mm,{weight} kg"
      record_board(label, through_recorder(sound, 1.0, cutoff, poles), board)
    }))

    lines = report_lines()
    expect lines[2] == "clean {figures} 3/3 0 0 0"
    expect lines.has("dull 3 0 3 0 fewer than three clean taps")
    expect lines.has("sharp 3 0 3 0 fewer than three clean taps")
  })
}
