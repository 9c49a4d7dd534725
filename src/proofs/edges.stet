// Lemmas about taking the plain pass a run, a piece or a part at a time.
part of edges

// `Finder.add` only notes the last sample of a run once the run has ended.
spec fn with_run(found: Found, open_run: Line?, end: Int) -> Found {
  require open_run is none or 0 < end <= most_samples

  line = open_run else return found
  Found { ..found, last: Certain { line, position: end - 1 } }
}

proof fn one_more(before: Pass, samples: [u8], at: Int, thresholds: Thresholds, is_inverted: Bool) {
  require before.end + samples.size <= most_samples, 0 <= at < samples.size
  claim plain_pass(before, samples[..at + 1], thresholds, is_inverted)
    == plain_pass(before, samples[..at], thresholds, is_inverted)
      .step(plain_line(samples[at], thresholds, is_inverted))
}

// Within a run, the pass finds nothing, and only moves its last certain sample on.
proof fn run_continues(
  before: Pass,
  samples: [u8],
  from: Int,
  to: Int,
  thresholds: Thresholds,
  is_inverted: Bool,
) {
  require before.end + samples.size <= most_samples, 0 <= from <= to <= samples.size
  require every at in from..to { not levels.begins_run(samples, thresholds, :uncertain, at) }
  decreases to - from

  spec early = plain_pass(before, samples[..from], thresholds, is_inverted)
  spec late = plain_pass(before, samples[..to], thresholds, is_inverted)
  spec open_run = if from == 0 {
    none
  } else {
    plain_line(samples[from - 1], thresholds, is_inverted)
  }

  claim late.edges == early.edges and late.runts == early.runts and late.first == early.first
  claim if open_run is some(line) {
    late.last == Certain { line, position: before.end + to - 1 }
  } else {
    late.last == early.last
  }

  claim to == 0 or plain_line(samples[to - 1], thresholds, is_inverted) == open_run

  if from < to {
    run_continues(before, samples, from, to - 1, thresholds, is_inverted)
  }
}

proof fn pass_joins(
  before: Pass,
  early: [u8],
  late: [u8],
  thresholds: Thresholds,
  is_inverted: Bool,
) {
  require before.end + early.size + late.size <= most_samples
  decreases late.size
  claim plain_pass(before, early + late, thresholds, is_inverted)
    == plain_pass(plain_pass(before, early, thresholds, is_inverted), late, thresholds, is_inverted)

  if late.size > 0 {
    pass_joins(before, early, late[..late.size - 1], thresholds, is_inverted)
  }
}

// A part that's passed over by itself only lacks what its first certain sample ends.
proof fn part_joins(before: Pass, samples: [u8], thresholds: Thresholds, is_inverted: Bool) {
  require before.end + samples.size <= most_samples
  require before.end > 0 or before == Pass.at(0)
  decreases samples.size

  spec apart = plain_pass(Pass.at(before.end), samples, thresholds, is_inverted)
  spec whole = plain_pass(before, samples, thresholds, is_inverted)
  claim before.end == 0 or (apart.first is none) == (apart.last is none)
  claim before.end > 0 or apart.first is none
  claim if apart.last is none { apart.edges.is_empty() and apart.runts.is_empty() }
  claim if apart.first is some(first) { before.end <= first.position < apart.end }
  spec bridge = if apart.first is some(first) {
    Pass { ..before, end: first.position }.step(first.line)
  } else {
    before
  }

  claim whole.edges == bridge.edges + apart.edges and whole.runts == bridge.runts + apart.runts
  claim whole.first == bridge.first and whole.last == (apart.last else before.last)

  if samples.size > 0 {
    part_joins(before, samples[..samples.size - 1], thresholds, is_inverted)
  }
}
