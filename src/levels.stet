// Marks brightness samples as low, uncertain or high, and finds where each run of one level begins.
// This is the only code that visits every sample.
part proofs/levels

import masks

const block_size = 64
const stretch_blocks = 256  // The marks of so many blocks stay in the fastest cache.

pub type Level = low | uncertain | high

// A sample is low at or below `low`, high at or above `high`, and uncertain in between.
pub data Thresholds { low: u8, high: u8 } where low < high

pub fn Thresholds.level(self, sample: u8) -> Level {
  if sample <= @low { :low } else if sample >= @high { :high } else { :uncertain }
}

// The positions before `end` that are wanted, in order.
pub spec fn wanted_before(end: Int, is_wanted: fn(Int) -> Bool) -> [Int] {
  claim result.size <= max(end, 0)
  claim every position in result { 0 <= position < end }

  if end <= 0 { return [] }
  earlier = wanted_before(end - 1, is_wanted)
  if is_wanted(end - 1) { earlier + [end - 1] } else { earlier }
}

pub spec fn begins_run(samples: [u8], thresholds: Thresholds, previous: Level, at: Int) -> Bool {
  0 <= at < samples.size
    and thresholds.level(samples[at])
      != if at == 0 { previous } else { thresholds.level(samples[at - 1]) }
}

pub spec fn starts_before(
  samples: [u8],
  thresholds: Thresholds,
  previous: Level,
  end: Int,
) -> [Int] {
  wanted_before(end, at => begins_run(samples, thresholds, previous, at))
}

// Returns the position of each sample whose level differs from that of the sample before it.
// `previous` is the level before the first one.
//
// Nobody can predict which blocks hold a change, so it never branches on that. It marks a whole
// stretch, lists the blocks that have a mark, and only then lists their marks.
pub simd fn run_starts(samples: [u8], thresholds: Thresholds, previous: Level) -> List<Size> {
  claim same as plain_run_starts
  claim result == starts_before(samples, thresholds, previous, samples.size)

  var starts = List<Size>(), busy_blocks = List<Size>(), at: Size = 0
  starts.reserve(samples.size / 256)
  busy_blocks.reserve(2 * stretch_blocks)

  // These have a bit for each sample. `lows` and `highs` begin with the block before the stretch.
  var lows = [u64(0); stretch_blocks + 1], highs = [u64(0); stretch_blocks + 1]
  var changes = [u64(0); stretch_blocks]
  while at + block_size <= samples.size {
    invariant at <= samples.size and starts == starts_before(samples, thresholds, previous, at)

    count = min((samples.size - at) / block_size, stretch_blocks)
    stretch = samples[at..at + count * block_size]
    before = level_before(samples, thresholds, previous, at)
    (lows[0], highs[0]) = (u64(Int(before is :low)) << 63, u64(Int(before is :high)) << 63)

    for block in 0..count {
      invariant lows[0] >> 63 == Int(before is :low) and highs[0] >> 63 == Int(before is :high)
      invariant every done in 0..block {
        marks_levels(lows[done + 1], highs[done + 1], samples, thresholds, at + done * block_size)
      }

      first = block * block_size
      lows[block + 1] = masks.bitmask_x64(lane => stretch[first + lane] <= thresholds.low)
      highs[block + 1] = masks.bitmask_x64(lane => stretch[first + lane] >= thresholds.high)
    }

    // As a loop of its own, this is vectorized too.
    for block in 0..count {
      invariant every done in 0..block {
        marks_starts(changes[done], samples, thresholds, previous, at + done * block_size)
      }

      changes[block] = changed_lanes(lows[block + 1], lows[block] >> 63)
        | changed_lanes(highs[block + 1], highs[block] >> 63)
      prove marks_starts(
        changes[block],
        samples,
        thresholds,
        previous,
        at + block * block_size,
      ) by {
        changes_are_starts(
          lows[block + 1],
          highs[block + 1],
          lows[block] >> 63,
          highs[block] >> 63,
          samples,
          thresholds,
          previous,
          at + block * block_size,
        )
      }
    }

    changes[count..].fill(0)

    busy_blocks.clear()
    for group in 0..stretch_blocks / 64 {
      invariant busy_blocks == wanted_before(group * 64, block => is_busy(changes, block))

      busy = masks.bitmask_x64(lane => changes[group * 64 + lane] != 0)
      proof mask_extends(busy, group * 64, 0, block => is_busy(changes, block))
      push_set_bits<6>(edit busy_blocks, busy, group * 64)
    }

    spec var listed = 0
    for index, block in busy_blocks {
      invariant listed == if index == 0 { 0 } else { busy_blocks[index - 1] + 1 }
      invariant starts == starts_before(samples, thresholds, previous, at + listed * block_size)

      proof {
        skips_none(stretch_blocks, index, other => is_busy(changes, other))
        quiet_blocks(changes, listed, block, samples, thresholds, previous, at)
        block_extends(changes[block], samples, thresholds, previous, at + block * block_size)
      }

      push_set_bits<4>(edit starts, changes[block], at + block * block_size)
      spec listed = block + 1
    }

    proof {
      skips_none(stretch_blocks, busy_blocks.size, other => is_busy(changes, other))
      quiet_blocks(changes, listed, count, samples, thresholds, previous, at)
    }

    at += count * block_size
  }

  for position in at..samples.size {
    invariant starts == starts_before(samples, thresholds, previous, position)

    before = level_before(samples, thresholds, previous, position)
    if thresholds.level(samples[position]) != before { starts.push(position) }
  }

  starts
}

// Pushes `base` plus the position of each set bit. It writes `batch` at a time and drops those that
// were too many, so the loop nearly always runs once.
inline fn push_set_bits<batch>(edit positions: List<Size>, mask: u64, base: Size) {
  claim positions == old positions + set_bits(mask, base)

  end = positions.size + mask.count_ones()
  spec wanted = positions + set_bits(mask, base)
  var rest = mask
  loop {
    invariant positions + set_bits(rest, base) == wanted
    decreases rest

    spec earlier = rest
    for pushed in 0..batch {
      invariant if rest == 0 {
        wanted.is_prefix_of(positions)
      } else {
        positions + set_bits(rest, base) == wanted
      }

      invariant positions.size <= end + pushed
      invariant rest <= earlier and (pushed == 0 or rest == 0 or rest < earlier)

      proof if rest != 0 { lowest_bit(rest) }
      positions.push(base + rest.trailing_zeros())
      rest &= rest -% 1
    }

    if rest == 0 { break }
  }

  positions.truncate(end)
}

fn level_before(samples: [u8], thresholds: Thresholds, previous: Level, position: Size) -> Level {
  require position <= samples.size

  if position == 0 { previous } else { thresholds.level(samples[position - 1]) }
}

// Marks each bit that differs from the one below it. `carry` is the top bit of the block before.
inline fn changed_lanes(mask: u64, carry: u64) -> u64 {
  require carry <= 1
  claim has_bit(result, 0) == (has_bit(mask, 0) != (carry == 1)) by bits
  claim every lane in 1..64 {
    has_bit(result, lane) == (has_bit(mask, lane) != has_bit(mask, lane - 1))
  } by bits

  mask ^ ((mask <<% 1) | carry)
}

// The reference for `run_starts`. The command never calls it.
fn plain_run_starts(samples: [u8], thresholds: Thresholds, previous: Level) -> List<Size> {
  claim result == starts_before(samples, thresholds, previous, samples.size)

  var starts = List<Size>(), before = previous
  for position, sample in samples {
    invariant before == level_before(samples, thresholds, previous, position)

    level = thresholds.level(sample)
    if level != before { starts.push(position) }
    before = level
  }

  starts
}
