// Marks brightness samples as low, uncertain or high, and finds where each run of one level begins.
// This is the only code that visits every sample.
import masks

const block_size = 64

pub type Level = low | uncertain | high

// A sample is low at or below `low`, high at or above `high`, and uncertain in between.
pub data Thresholds { low: u8, high: u8 } where low < high

pub fn Thresholds.level(self, sample: u8) -> Level {
  if sample <= @low { :low } else if sample >= @high { :high } else { :uncertain }
}

// Returns the position of each sample whose level differs from that of the sample before it.
// `previous` is the level before the first one.
pub simd fn run_starts(samples: [u8], thresholds: Thresholds, previous: Level) -> List<Size> {
  tested claim same as plain_run_starts

  var starts = List<Size>(), at: Size = 0
  var low_carry = u64(Int(previous is :low)), high_carry = u64(Int(previous is :high))
  while at + block_size <= samples.size {
    lows = masks.bitmask_x64(lane => samples[at + lane] <= thresholds.low)
    highs = masks.bitmask_x64(lane => samples[at + lane] >= thresholds.high)
    var changes = changed_lanes(lows, low_carry) | changed_lanes(highs, high_carry)
    while changes != 0 {
      starts.push(at + masks.first_set_bit(changes))
      changes = masks.clear_first_set_bit(changes)
    }

    (low_carry, high_carry) = (lows >> 63, highs >> 63)
    at += block_size
  }

  for position in at..samples.size {
    before = if position == 0 { previous } else { thresholds.level(samples[position - 1]) }
    if thresholds.level(samples[position]) != before { starts.push(position) }
  }

  starts
}

// Marks each bit that differs from the one below it. `carry` is the top bit of the block before.
inline fn changed_lanes(mask: u64, carry: u64) -> u64 { mask ^ ((mask <<% 1) | carry) }

// The reference for `run_starts`. The command never calls it.
fn plain_run_starts(samples: [u8], thresholds: Thresholds, previous: Level) -> List<Size> {
  var starts = List<Size>(), before = previous
  for position, sample in samples {
    level = thresholds.level(sample)
    if level != before { starts.push(position) }
    before = level
  }

  starts
}
