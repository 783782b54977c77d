// Which taps count, and whether they agree.
import server/scenarios
import /src/main { with_tool }
import /src/synthetic { Blow, harmonics, recording, recording_of }
import /src/wav
import ./helpers {
  coarsely_recorded, expect_row, plain_ring, plain_row, record_board, report_lines, tapped_thrice,
  three_taps, write_sheet,
}

fn with_repeats(delay: F64, strength: F64) -> wav.Sound {
  recording_of(plain_ring, three_taps + three_taps.map(((time, _)) => (time + delay, strength)))
}

// Returns one tap after another, each with its own pitch and strength.
fn tapped_at(taps: [(F64, F64)]) -> wav.Sound {
  sounds = taps.map(((frequency, strength)) => recording(frequency, [(0.1, strength)]))
  wav.Sound { rate: sounds[0].rate, samples: sounds.flat_map(sound => sound.samples) }
}

test "a clipped or stray tap is left out, and three others have to agree" with scenarios {
  good = (1_000.0, 1.0)
  loud = (1_000.0, 3.0)
  high = (1_117.0, 1.0)
  expect_row(
    tapped_at([good, loud, good, good]),
    "A stiff 12.15 11.78-12.52 0.0% 1000 486 3/4 1 0 0",
  )
  expect_row(
    tapped_at([high, good, high, high]),
    "A select 15.16 14.70-15.62 0.0% 1117 486 3/4 0 0 0",
  )
  expect_row(tapped_at([good, loud, good]), "A 3 1 0 0 fewer than three clean taps")
}

test "the retest list says how a board's taps disagree" with scenarios {
  (pitches, reason): (List<F64>, Str) = each(
    ([900.0, 1_000.0, 1_100.0], "no three taps agree"),
    ([900.0, 900.0, 900.0, 1_000.0, 1_000.0, 1_000.0], "sets of taps give different answers"),
    (
      [1_000.0, 500.0, 1_000.0, 1_000.0],
      "a tap rang at half or a third of the pitch; check the supports",
    ),
  )
  expect_row(tapped_at(pitches.map(pitch => (pitch, 1.0))), "A {pitches.size} 0 0 0 {reason}")
}

test "a faint echo isn't counted as a double hit, but a bounce is" with scenarios {
  delay = each(0.05, 0.066, 0.067, 0.068, 0.069, 0.071)
  expect_row(with_repeats(delay, 0.03), plain_row)
  expect_row(with_repeats(delay, 0.3), "A 3 0 3 0 fewer than three clean taps")
}

test "three hits with dull bounces don't sort a board" with scenarios {
  (frequency, figures) =
    each((1_025.0, "stiff 12.61 12.23-13.00"), (1_184.0, "select 16.83 16.32-17.34"))
  waves = harmonics(frequency, [1.0, 0.5, 0.2], 0.01)
  hit = Blow { time: 0.0, push: 0.0005, peak: 0.4 }
  bounce = Blow { time: 0.015, push: 0.001, peak: 0.12 }
  board = "2.44 m,89 mm,38 mm,4.16 kg"
  with_tool(() => {
    write_sheet([
      record_board("clean", coarsely_recorded(tapped_thrice(waves, [hit], 11_025)), board),
      record_board("dull", coarsely_recorded(tapped_thrice(waves, [hit, bounce], 11_025)), board),
    ])
    lines = report_lines()
    expect lines.has("clean {figures} 0.0% {frequency} 504 3/3 0 0 0")
    expect lines.has("dull 3 0 3 0 fewer than three clean taps")
  })
}

test "late echoes don't sort a board that was tapped only twice" with scenarios {
  delay = each(0.16, 0.22, 0.49)
  hits = [(0.1, 1.0), (0.1 + delay, 0.1), (1.1, 1.0), (1.1 + delay, 0.1)]
  expect_row(recording_of(plain_ring, hits), "A 2 0 0 0 fewer than three clean taps")
}
