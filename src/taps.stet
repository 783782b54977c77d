// Finds the hammer taps in a recording, and marks those that are clipped or hit twice.
import ./clipping
import ./magnitudes { peak }
import ./wav { Sound }

// The samples from a hit to the end of its ring. The hit is in the first millisecond.
pub data Span { start: Int, end: Int }

pub type Tap = ring(Span) | clipped | double_hit

// Hits that are no further apart than this are one double hit.
pub const double_hit_millis = 150

// A faint sound that starts up to this long after a hit is its echo.
const echo_millis = 500

// Loudness is measured in blocks of a millisecond, so these counts are also milliseconds.
const blocks_per_second = 1_000
const attack_blocks = 6
const memory_blocks = 10
const double_hit_blocks = double_hit_millis
const ring_blocks = 250
const buzz_blocks = 20  // This holds a whole cycle of the mains, at 50 or 60 Hz.

// A hit is this many times as loud as the moment before it.
pub const hit_rise = 2.0

// Beside a louder hit, anything under this fraction of it is an echo or a rattle.
const faintest_hit = 0.2

// A hit must also be this many times as loud as the background, and reach -60 dB of full scale.
const rise_over_background = 4.0
const min_swing = 0.002

pub fn isolate(sound: Sound) -> List<Tap> {
  block_size = sound.rate.ceil_div(blocks_per_second)
  levels = sound.samples.chunks(block_size).map(block => swing(block))
  sounds = find_hits(levels)

  // A block can be a little over a millisecond, which adds up over an echo's delay.
  echo_blocks = (echo_millis * sound.rate).ceil_div(1_000 * block_size)
  var taps = List<Tap>()
  for hits in group_hits(without_echoes(sounds, levels, echo_blocks)) {
    // A ring ends at the next sound, even if that's an echo.
    last = hits[hits.size - 1]
    var end_block = last + ring_blocks
    if sounds.get(sounds.partition_point(at => at <= last)) is some(next) {
      end_block = min(end_block, next)
    }

    span = Span {
      start: hits[0] * block_size,
      end: min(end_block * block_size, sound.samples.size),
    }

    taps.push(classify(sound, span, hits.size))
  }

  taps
}

fn classify(sound: Sound, span: Span, hits: Int) -> Tap {
  ring = sound.samples[span.start..span.end]
  (bottom, top) = extremes(ring)
  if clipping.is_in(ring, sound.rate, bottom, top) { return :clipped }
  if hits > 1 { :double_hit } else { :ring(span) }
}

// Measures from peak to peak, about the line that joins the block's ends. That leaves out an
// offset, a hum, and the slow bending that goes on long after a tap and would otherwise pass for
// another.
fn swing(block: [F64]) -> F64 {
  slope = (block[block.size - 1] - block[0]) / F64(max(block.size - 1, 1))
  (bottom, top) = extremes(List.filled_by(block.size, at => block[at] - slope * F64(at)))
  top - bottom
}

fn extremes(samples: [F64]) -> (F64, F64) {
  var bottom = samples[0], top = samples[0]
  for sample in samples { (bottom, top) = (min(bottom, sample), max(top, sample)) }
  (bottom, top)
}

// Returns the level that a hit has to reach, or none if the recording is empty.
fn hit_threshold(levels: [F64]) -> F64? {
  background = try quiet_level(levels)

  // A buzz is quiet between its spikes, so the background alone would let each pass for a hit.
  spikes = try quiet_level(levels.chunks(buzz_blocks).map(cycle => peak(cycle, 0, cycle.size)))

  // In a tightly trimmed recording those are the ring itself, which mustn't hide its own hit.
  over_buzz = min(hit_rise * spikes, faintest_hit * peak(levels, 0, levels.size))
  max(min_swing, max(rise_over_background * background, over_buzz))
}

// Rings may fill most of a short recording, so this is the top of its quietest tenth.
fn quiet_level(levels: [F64]) -> F64? { levels.sorted().get(levels.size / 10) }

// Returns the blocks in which the sound jumps.
fn find_hits(levels: [F64]) -> List<Int> {
  threshold = hit_threshold(levels) else return []
  var hits = List<Int>()
  for at, level in levels {
    if level < threshold or (hits.last() is some(last) and at - last < attack_blocks) { continue }

    // The block just before is left out, since the hit may have begun at its end.
    before = peak(levels, at - 1 - memory_blocks, at - 1)
    if level < hit_rise * before { continue }

    // A ring takes a cycle to build up, so a hit is as strong as the peak of its attack.
    strength = peak(levels, at, at + attack_blocks)
    nearby = peak(levels, at - double_hit_blocks, at + double_hit_blocks + 1)
    if level >= faintest_hit * strength and strength >= faintest_hit * nearby { hits.push(at) }
  }

  hits
}

data Hit { at: Int, loudness: F64 }

// Leaves out each sound that comes within `echo_blocks` of a far louder hit.
fn without_echoes(sounds: [Int], levels: [F64], echo_blocks: Int) -> List<Int> {
  var hits = List<Hit>()
  for i, at in sounds {
    loudness = peak(levels, at, min(at + double_hit_blocks, sounds.get(i + 1) else levels.size))
    recent = hits[hits.partition_point(hit => at - hit.at > echo_blocks)..]
    is_faint = recent.any(hit => loudness < faintest_hit * hit.loudness)

    // A soft tap's bounce can be as faint as an earlier tap's echo, and mustn't be lost.
    may_be_bounce = hits.last() is some(last) and at - last.at <= double_hit_blocks
    if may_be_bounce or not is_faint { hits.push(Hit { at, loudness }) }
  }

  hits.map(hit => hit.at)
}

// Hits that follow one another closely belong to one swing of the hammer.
fn group_hits(hits: [Int]) -> List<List<Int>> {
  var groups = List<List<Int>>()
  for i, hit in hits {
    if i == 0 or hit - hits[i - 1] > double_hit_blocks { groups.push([]) }
    groups[groups.size - 1].push(hit)
  }

  groups
}
