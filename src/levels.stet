// Marks brightness samples as low, uncertain or high, and finds where each run of one level begins.
// This is the only code that visits every sample.
import masks

const block_size = 64
const stretch_blocks = 256  // The marks of so many blocks stay in the fastest cache.

pub type Level = low | uncertain | high

// A sample is low at or below `low`, high at or above `high`, and uncertain in between.
pub data Thresholds { low: u8, high: u8 } where low < high

pub fn Thresholds.level(self, sample: u8) -> Level {
  if sample <= @low { :low } else if sample >= @high { :high } else { :uncertain }
}

// Returns the position of each sample whose level differs from that of the sample before it.
// `previous` is the level before the first one.
//
// Nobody can predict which blocks hold a change, so it never branches on that. It marks a whole
// stretch, lists the blocks that have a mark, and only then lists their marks.
pub simd fn run_starts(samples: [u8], thresholds: Thresholds, previous: Level) -> List<Size> {
  tested claim same as plain_run_starts

  var starts = List<Size>(), busy_blocks = List<Size>(), at: Size = 0
  starts.reserve(samples.size / 256)
  busy_blocks.reserve(2 * stretch_blocks)

  // These have a bit for each sample. `lows` and `highs` begin with the block before the stretch.
  var lows = [u64(0); stretch_blocks + 1], highs = [u64(0); stretch_blocks + 1]
  var changes = [u64(0); stretch_blocks]
  while at + block_size <= samples.size {
    count = min((samples.size - at) / block_size, stretch_blocks)
    stretch = samples[at..at + count * block_size]
    before = level_before(samples, thresholds, previous, at)
    (lows[0], highs[0]) = (u64(Int(before is :low)) << 63, u64(Int(before is :high)) << 63)

    for block in 0..count {
      first = block * block_size
      lows[block + 1] = masks.bitmask_x64(lane => stretch[first + lane] <= thresholds.low)
      highs[block + 1] = masks.bitmask_x64(lane => stretch[first + lane] >= thresholds.high)
    }

    // As a loop of its own, this is vectorized too.
    for block in 0..count {
      changes[block] = changed_lanes(lows[block + 1], lows[block] >> 63)
        | changed_lanes(highs[block + 1], highs[block] >> 63)
    }

    changes[count..].fill(0)
    busy_blocks.clear()
    for group in 0..stretch_blocks / 64 {
      busy = masks.bitmask_x64(lane => changes[group * 64 + lane] != 0)
      push_set_bits<6>(edit busy_blocks, busy, group * 64)
    }

    for block in busy_blocks {
      push_set_bits<4>(edit starts, changes[block], at + block * block_size)
    }

    at += count * block_size
  }

  for position in at..samples.size {
    before = level_before(samples, thresholds, previous, position)
    if thresholds.level(samples[position]) != before { starts.push(position) }
  }

  starts
}

// Pushes `base` plus the position of each set bit. It writes `batch` at a time and drops those that
// were too many, so the loop nearly always runs once.
inline fn push_set_bits<batch>(edit positions: List<Size>, mask: u64, base: Size) {
  end = positions.size + mask.count_ones()
  var rest = mask
  loop {
    for _ in 0..batch {
      positions.push(base + rest.trailing_zeros())
      rest &= rest -% 1
    }

    if rest == 0 { break }
  }

  positions.truncate(end)
}

fn level_before(samples: [u8], thresholds: Thresholds, previous: Level, position: Size) -> Level {
  require position <= samples.size

  if position == 0 { previous } else { thresholds.level(samples[position - 1]) }
}

// Marks each bit that differs from the one below it. `carry` is the top bit of the block before.
inline fn changed_lanes(mask: u64, carry: u64) -> u64 {
  require carry <= 1
  claim has_bit(result, 0) == (has_bit(mask, 0) != (carry == 1)) by bits
  claim every lane in 1..64 {
    has_bit(result, lane) == (has_bit(mask, lane) != has_bit(mask, lane - 1))
  } by bits

  mask ^ ((mask <<% 1) | carry)
}

// The reference for `run_starts`. The command never calls it.
fn plain_run_starts(samples: [u8], thresholds: Thresholds, previous: Level) -> List<Size> {
  var starts = List<Size>(), before = previous
  for position, sample in samples {
    level = thresholds.level(sample)
    if level != before { starts.push(position) }
    before = level
  }

  starts
}
