// The plain sample-by-sample pass that SPEC.md compares with, for the claims on `Finder`.
part of edges

const most_samples = 1 << 56

// What's found in the samples `start..end`.
spec data Pass {
  start: Size,
  end: Size,
  first: Certain? = none,
  last: Certain? = none,
  edges: List<Edge> = [],
  runts: List<Glitch> = [],
} where start <= end and not (last is some(certain) and certain.position >= end)

spec fn Pass.at(start: Size) -> Pass { Pass { start, end: start } }

spec fn plain_pass(before: Pass, samples: [u8], thresholds: Thresholds, is_inverted: Bool) -> Pass {
  require before.end + samples.size <= most_samples
  claim result.start == before.start and result.end == before.end + samples.size

  sample = samples.last() else return before
  earlier = plain_pass(before, samples[..samples.size - 1], thresholds, is_inverted)
  earlier.step(plain_line(sample, thresholds, is_inverted))
}

spec fn plain_line(sample: u8, thresholds: Thresholds, is_inverted: Bool) -> Line? {
  if thresholds.low < sample < thresholds.high { return none }
  if (sample >= thresholds.high) != is_inverted { :active } else { :idle }
}

// Takes one more sample, which has no line if it's uncertain.
spec fn Pass.step(self, sample: Line?) -> Pass {
  require @end < most_samples

  line = sample else return Pass { ..self, end: @end + 1 }
  here = Certain { line, position: @end }
  next = Pass { ..self, end: @end + 1, last: here }
  if @last is some(last) and last.line != line {
    return Pass { ..next, edges: @edges + [Edge { before: last.position, after: @end, to: line }] }
  }

  // A later part can't tell what its first certain sample ends.
  if @last is none and @start > 0 { return Pass { ..next, first: here } }
  Pass { ..next, runts: @runts + @open_runt() }
}

// The uncertain samples since the last certain one, if there are any.
spec fn Pass.open_runt(self) -> List<Glitch> {
  start = if @last is some(last) { last.position + 1 } else { 0 }
  if start < @end { [Glitch { kind: :runt, start, end: @end }] } else { [] }
}
