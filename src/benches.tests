// Draws boards, hits and recorders at random, for the tests of what a tap is read as.
import random
import ./ring { Reading, readings }
import ./synthetic { Blow, Wave, hammered, harmonics, through_recorder }
import ./wav { Sound }

pub fn rings_at(sound: Sound, length: F64, expected: F64) -> Bool {
  readings(sound, length) is [:hertz(frequency)] and (frequency / expected - 1.0).abs() < 0.001
}

fn draw_between(edit rng: random.Rng, range: (F64, F64)) -> F64 {
  range.0 + (range.1 - range.0) * rng.float()
}

fn draw_pitch(edit rng: random.Rng, length: F64, speeds: (F64, F64)) -> F64 {
  draw_between(edit rng, speeds) / (2.0 * length)
}

// Returns a board's length in meters and its pitch. The speeds of sound are in meters a second.
pub fn draw_board(edit rng: random.Rng, lengths: (F64, F64), speeds: (F64, F64)) -> (F64, F64) {
  length = draw_between(edit rng, lengths)
  (length, draw_pitch(edit rng, length, speeds))
}

// Returns a board's length and its ring. Short boards and light damping are favored, since such a
// ring lasts well past the part that's fitted.
pub fn draw_lasting_ring(edit rng: random.Rng) -> (F64, List<Wave>) {
  length = 0.6 * 10.0.pow(rng.float())
  frequency = draw_pitch(edit rng, length, (2_500.0, 6_500.0))
  (length, harmonics(frequency, [0.3, 0.15, 0.07], 0.002 * 10.0.pow(rng.float())))
}

pub fn draw_rate(edit rng: random.Rng) -> Int { [44_100, 48_000, 96_000][rng.below(3)] }

// A hard hammer pushes for 0.2 to 0.6 ms.
pub fn draw_hit(edit rng: random.Rng, peak: F64) -> Blow {
  Blow { time: 0.02 + 0.001 * rng.float(), push: 0.0002 + 0.0004 * rng.float(), peak }
}

pub data LowCut { cutoff: F64, poles: Int }

// A board, a clean hit on it, and a recorder.
pub data Bench {
  length: F64,
  frequency: F64,
  waves: List<Wave>,
  hit: Blow,
  rate: Int,
  low_cut: LowCut?,
  seed: u32,
}

// The recorder's low-cut filter is on.
pub fn Bench.drawn(seed: u32) -> Bench {
  var rng = random.new(seed)
  (length, frequency) = draw_board(edit rng, (1.2, 6.1), (3_000.0, 6_000.0))
  Bench {
    length,
    frequency,
    waves: harmonics(frequency, [1.0, 0.5, 0.2], 0.004 + 0.011 * rng.float()),
    hit: draw_hit(edit rng, peak: 0.4),
    rate: draw_rate(edit rng),
    low_cut: LowCut {
      cutoff: if rng.chance(0.3) { 150.0 } else { 20.0 + 130.0 * rng.float() },
      poles: 1 + rng.below(2),
    },
    seed,
  }
}

// Returns the readings of the hit, when these blows follow it.
pub fn Bench.readings(self, later: [Blow]) -> List<Reading> {
  var sound = hammered(@waves, [@hit] + later, @rate, @seed)
  if @low_cut is some(filter) {
    sound = through_recorder(sound, 1.0, filter.cutoff, filter.poles)
  }

  readings(sound, @length)
}

pub fn Bench.expect_measured(self) {
  expect @readings([]) is [:hertz(found)] and (found / @frequency).is_near(1.0, 0.002)
}

// At a delay of 6 to 144 ms, tries the faintest and dullest bounce, a drawn one, and a faint echo.
pub fn Bench.expect_bounces_told_from_echo(self, edit rng: random.Rng) {
  time = @hit.time + 0.006 * 24.0.pow(rng.float())
  for (share, dullness) in [(0.3, 2.0), (0.3 + 0.6 * rng.float(), 1.0 + rng.float())] {
    second = Blow { time, push: dullness * @hit.push, peak: share * @hit.peak }
    expect @readings([second]) == [:double_hit]
  }

  expect @readings([Blow { ..@hit, time, peak: 0.05 * @hit.peak }]) is [:hertz(_) | :unclear]
}
