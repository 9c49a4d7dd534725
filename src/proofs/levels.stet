// Lemmas about lists of positions, and the bit masks that stand for them.
part of levels

// The positions of a mask's set bits, counting from `base`.
spec fn set_bits(mask: u64, base: Int) -> [Int] {
  decreases mask
  claim result.size == mask.count_ones()

  if mask == 0 { return [] }
  proof lowest_bit(mask)
  [base + mask.trailing_zeros()] + set_bits(mask & (mask -% 1), base)
}

proof fn lowest_bit(mask: u64) {
  require mask != 0
  claim (mask & (mask -% 1)) < mask by bits
  claim (mask & (mask -% 1)).count_ones() == mask.count_ones() - 1 by bits
  claim has_bit(mask, mask.trailing_zeros()) by bits
  claim every lane in 0..64 {
    if has_bit(mask, lane) { lane >= mask.trailing_zeros() }
  } by bits

  claim every lane in 0..64 {
    has_bit(mask & (mask -% 1), lane) == (has_bit(mask, lane) and lane != mask.trailing_zeros())
  } by bits
}

proof fn none_between(from: Int, to: Int, is_wanted: fn(Int) -> Bool) {
  require 0 <= from <= to, every position in from..to { not is_wanted(position) }
  decreases to - from
  claim wanted_before(to, is_wanted) == wanted_before(from, is_wanted)

  if from < to { none_between(from, to - 1, is_wanted) }
}

// A mask that marks the wanted positions of a block, from lane `from` on, extends their list.
proof fn mask_extends(mask: u64, base: Int, from: Int, is_wanted: fn(Int) -> Bool) {
  require base >= 0, 0 <= from <= 64
  require every lane in 0..64 {
    has_bit(mask, lane) == (lane >= from and is_wanted(base + lane))
  }

  decreases 64 - from
  claim wanted_before(base + from, is_wanted) + set_bits(mask, base)
    == wanted_before(base + 64, is_wanted)

  if mask == 0 {
    zero_has_no_bits()
    prove every position in base + from..base + 64 {
      not has_bit(mask, position - base) and not is_wanted(position)
    }

    none_between(base + from, base + 64, is_wanted)
  } else {
    lowest_bit(mask)
    first = mask.trailing_zeros()
    prove every position in base + from..base + first {
      not has_bit(mask, position - base) and not is_wanted(position)
    }

    none_between(base + from, base + first, is_wanted)
    mask_extends(mask & (mask -% 1), base, first + 1, is_wanted)
  }
}

// Walking such a list passes over nothing that's wanted.
pub proof fn skips_none(end: Int, index: Int, is_wanted: fn(Int) -> Bool) {
  spec wanted = wanted_before(end, is_wanted)

  require end >= 0, 0 <= index <= wanted.size
  decreases end

  spec previous = if index == 0 { -1 } else { wanted[index - 1] }
  spec next = if index == wanted.size { end } else { wanted[index] }
  claim -1 <= previous < next <= end
  claim every position in previous + 1..next { not is_wanted(position) }
  claim index == wanted.size or (next < end and is_wanted(next))

  if end > 0 and index <= wanted_before(end - 1, is_wanted).size {
    skips_none(end - 1, index, is_wanted)
  }
}

spec fn is_busy(changes: [u64], block: Int) -> Bool {
  0 <= block < changes.size and changes[block] != 0
}

// These two say what the masks of the block that begins at `base` hold.
spec fn marks_levels(
  lows: u64,
  highs: u64,
  samples: [u8],
  thresholds: Thresholds,
  base: Int,
) -> Bool {
  0 <= base and base + 64 <= samples.size and every lane in 0..64 {
    has_bit(lows, lane) == (samples[base + lane] <= thresholds.low)
      and has_bit(highs, lane) == (samples[base + lane] >= thresholds.high)
  }
}

spec fn marks_starts(
  mask: u64,
  samples: [u8],
  thresholds: Thresholds,
  previous: Level,
  base: Int,
) -> Bool {
  opaque
  every lane in 0..64 {
    has_bit(mask, lane) == begins_run(samples, thresholds, previous, base + lane)
  }
}

proof fn changes_are_starts(
  lows: u64,
  highs: u64,
  low_carry: u64,
  high_carry: u64,
  samples: [u8],
  thresholds: Thresholds,
  previous: Level,
  base: Size,
) {
  require marks_levels(lows, highs, samples, thresholds, base)
  require low_carry == Int(level_before(samples, thresholds, previous, base) is :low)
  require high_carry == Int(level_before(samples, thresholds, previous, base) is :high)
  claim marks_starts(
    changed_lanes(lows, low_carry) | changed_lanes(highs, high_carry),
    samples,
    thresholds,
    previous,
    base,
  )
}

proof fn block_extends(
  mask: u64,
  samples: [u8],
  thresholds: Thresholds,
  previous: Level,
  base: Int,
) {
  require base >= 0, marks_starts(mask, samples, thresholds, previous, base)
  claim starts_before(samples, thresholds, previous, base) + set_bits(mask, base)
    == starts_before(samples, thresholds, previous, base + 64)

  mask_extends(mask, base, 0, at => begins_run(samples, thresholds, previous, at))
}

proof fn quiet_blocks(
  changes: [u64],
  from: Int,
  to: Int,
  samples: [u8],
  thresholds: Thresholds,
  previous: Level,
  base: Int,
) {
  require base >= 0, 0 <= from <= to <= changes.size
  require every block in from..to { not is_busy(changes, block) }
  require every block in from..to {
    marks_starts(changes[block], samples, thresholds, previous, base + block * 64)
  }

  decreases to - from
  claim starts_before(samples, thresholds, previous, base + to * 64)
    == starts_before(samples, thresholds, previous, base + from * 64)

  if from < to {
    block_extends(changes[from], samples, thresholds, previous, base + from * 64)
    quiet_blocks(changes, from + 1, to, samples, thresholds, previous, base)
  }
}
