// Marks brightness samples as low, uncertain or high, and finds where each run of one level begins.
// This is the only code that visits every sample.
import masks

const block_size = 64

pub type Level = low | uncertain | high

// A sample is low at or below `low`, high at or above `high`, and uncertain in between.
pub data Thresholds { low: u8, high: u8 } where low < high

pub fn Thresholds.level(self, sample: u8) -> Level {
  if sample <= @low { :low } else if sample >= @high { :high } else { :uncertain }
}

// Returns the position of each sample whose level differs from that of the sample before it.
// `previous` is the level before the first one.
pub simd fn run_starts(samples: [u8], thresholds: Thresholds, previous: Level) -> List<Size> {
  claim same as plain_run_starts

  var starts = List<Size>(), at: Size = 0
  var low_carry = u64(Int(previous is :low)), high_carry = u64(Int(previous is :high))
  while at + block_size <= samples.size {
    invariant starts == plain_run_starts.after(at).starts
    invariant plain_run_starts.after(at).before == level_before(samples, thresholds, previous, at)
    invariant low_carry == Int(level_before(samples, thresholds, previous, at) is :low)
    invariant high_carry == Int(level_before(samples, thresholds, previous, at) is :high)

    lows = masks.bitmask_x64(lane => samples[at + lane] <= thresholds.low)
    highs = masks.bitmask_x64(lane => samples[at + lane] >= thresholds.high)
    var changes = changed_lanes(lows, low_carry) | changed_lanes(highs, high_carry)
    prove every i in at..at + 65 {
      plain_run_starts.after(i).before == level_before(samples, thresholds, previous, i)
    }

    spec var from = 0
    while changes != 0 {
      invariant 0 <= from <= 64 and starts == plain_run_starts.after(at + from).starts
      invariant every lane in 0..64 {
        has_bit(changes, lane)
          == (lane >= from
            and thresholds.level(samples[at + lane])
              != level_before(samples, thresholds, previous, at + lane))
      }

      first = masks.first_set_bit(changes)
      prove every lane in from..first + 1 { plain_run_starts.after(at + lane).starts == starts }
      starts.push(at + first)
      spec from = first + 1
      changes = masks.clear_first_set_bit(changes)
    }

    prove every lane in from..65 { plain_run_starts.after(at + lane).starts == starts }
    (low_carry, high_carry) = (lows >> 63, highs >> 63)
    at += block_size
  }

  for position in at..samples.size {
    invariant starts == plain_run_starts.after(position).starts
    invariant plain_run_starts.after(position).before
      == level_before(samples, thresholds, previous, position)

    before = level_before(samples, thresholds, previous, position)
    if thresholds.level(samples[position]) != before { starts.push(position) }
  }

  starts
}

fn level_before(samples: [u8], thresholds: Thresholds, previous: Level, position: Size) -> Level {
  require position <= samples.size

  if position == 0 { previous } else { thresholds.level(samples[position - 1]) }
}

// Marks each bit that differs from the one below it. `carry` is the top bit of the block before.
inline fn changed_lanes(mask: u64, carry: u64) -> u64 {
  require carry <= 1
  claim has_bit(result, 0) == (has_bit(mask, 0) != (carry == 1)) by bits
  claim every lane in 1..64 {
    has_bit(result, lane) == (has_bit(mask, lane) != has_bit(mask, lane - 1))
  } by bits

  mask ^ ((mask <<% 1) | carry)
}

// The reference for `run_starts`. The command never calls it.
fn plain_run_starts(samples: [u8], thresholds: Thresholds, previous: Level) -> List<Size> {
  var starts = List<Size>(), before = previous
  for position, sample in samples {
    level = thresholds.level(sample)
    if level != before { starts.push(position) }
    before = level
  }

  starts
}
