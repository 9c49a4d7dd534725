// Turns a recording into its edges, a piece at a time, so that its samples needn't fit in memory.
part plain_pass, proofs/edges

import ./levels { Level, Thresholds }

// An idle line is a 1 or a stop bit, and an active line is a 0 or a start bit.
pub type Line = idle | active

// The line changed at some time between two samples: `before` is the last that certainly had the
// old level, and `after` is the first that certainly had the new one.
pub data Edge { before: Size, after: Size, to: Line } where before < after

pub fn Edge.middle(self) -> F64 { F64(@before + @after) / 2.0 }

pub type GlitchKind =
  | runt   // The light became uncertain, without crossing to the other level.
  | spike  // It crossed and came back in less than half a bit.
  | flash  // It crossed for longer, but as no part of a message.

// The samples `start..end` strayed from the level around them.
pub data Glitch { kind: GlitchKind, start: Size, end: Size }

// What's found in a recording, or in its next piece. The edges and the runts are each in order of
// time, and `sample_count` is always from the start of the recording.
pub data Waveform { sample_count: Size = 0, edges: List<Edge> = [], runts: List<Glitch> = [] }

// A sample that was low or high.
data Certain { line: Line, position: Size }

// What a finder has found in its part of the recording, and hasn't yet returned.
data Found {
  start: Size,             // The position of the part's first sample.
  first: Certain? = none,  // What this sample ends depends on the parts before, if there are any.
  last: Certain? = none,
  waveform: Waveform,
}

// Finders can work side by side on parts of a recording, and then be appended in order.
pub type Finder {
  thresholds: Thresholds,
  is_inverted: Bool,
  found: Found,
  seen: ProofOnly<List<u8>> = proof_only([]),  // Every sample of its part so far.
  returned: ProofOnly<Returned> = proof_only(Returned {}),
}
  // What it has returned and what it holds are what a plain pass finds, however the samples came.
  claim @found.start + @seen.size == @found.waveform.sample_count
  claim agrees(
    @found,
    @returned,
    plain_pass(Pass.at(@found.start), @seen, @thresholds, @is_inverted),
  )
  claim @found.start == 0 or @returned == Returned {}

// All that's in the pieces so far.
spec data Returned { edges: List<Edge> = [], runts: List<Glitch> = [] }

spec fn agrees(found: Found, returned: Returned, pass: Pass) -> Bool {
  returned.edges + found.waveform.edges == pass.edges
    and returned.runts + found.waveform.runts == pass.runts
    and found.first == pass.first
    and found.last == pass.last
}

// Light is active, unless `is_inverted`.
pub fn Finder.new(thresholds: Thresholds, is_inverted: Bool = false) -> Finder {
  claim result.seen.is_empty() and result.returned == Returned {} and result.found.start == 0
  claim result.thresholds == thresholds and result.is_inverted == is_inverted

  Finder { thresholds, is_inverted, found: Found { start: 0, waveform: Waveform {} } }
}

// A finder like this one, for the part of the recording that begins at `start`.
pub fn Finder.for_part(self, start: Size) -> Finder {
  claim result.seen.is_empty() and result.returned == Returned {} and result.found.start == start
  claim result.is_like(self)

  found = Found { start, waveform: Waveform { sample_count: start } }
  Finder { thresholds: @thresholds, is_inverted: @is_inverted, found }
}

fn Finder.is_like(self, other: Finder) -> Bool {
  @thresholds == other.thresholds and @is_inverted == other.is_inverted
}

pub fn Finder.add(edit self, samples: [u8]) {
  claim @seen == old @seen + samples and @returned == old @returned and @is_like(old self)

  (thresholds, is_inverted, base) = (@thresholds, @is_inverted, @found.waveform.sample_count)
  sample_count: Size = base + samples.size
  spec before = plain_pass(Pass.at(@found.start), @seen, thresholds, is_inverted)
  spec var done = 0
  var open_run: Line? = none
  starts = levels.run_starts(samples, thresholds, :uncertain)
  for index, offset in starts {
    invariant done == if index == 0 { 0 } else { starts[index - 1] + 1 }
    invariant open_run
      == if done == 0 { none } else { plain_line(samples[done - 1], thresholds, is_inverted) }
    invariant agrees(
      with_run(@found, open_run, base + done),
      @returned,
      plain_pass(before, samples[..done], thresholds, is_inverted),
    )

    proof {
      levels.skips_none(
        samples.size,
        index,
        at => levels.begins_run(samples, thresholds, :uncertain, at),
      )
      run_continues(before, samples, done, offset, thresholds, is_inverted)
      one_more(before, samples, offset, thresholds, is_inverted)
    }

    if open_run is some(line) { @found.last = Certain { line, position: base + offset - 1 } }
    prove agrees(@found, @returned, plain_pass(before, samples[..offset], thresholds, is_inverted))
    open_run = line_at(thresholds.level(samples[offset]), is_inverted)
    if open_run is some(line) { @found.reach(Certain { line, position: base + offset }) }
    spec done = offset + 1
  }

  proof {
    levels.skips_none(
      samples.size,
      starts.size,
      at => levels.begins_run(samples, thresholds, :uncertain, at),
    )
    run_continues(before, samples, done, samples.size, thresholds, is_inverted)
    pass_joins(Pass.at(@found.start), @seen, samples, thresholds, is_inverted)
  }

  @found.waveform.sample_count = sample_count
  if open_run is some(line) { @found.last = Certain { line, position: sample_count - 1 } }
  @seen = proof_only(@seen + samples)
}

pub fn Finder.append(edit self, take next: Finder) {
  require next.found.start == @found.waveform.sample_count, next.is_like(self)
  claim @seen == old @seen + old next.seen and @is_like(old self)
  claim @returned.edges == old @returned.edges + old next.returned.edges
  claim @returned.runts == old @returned.runts + old next.returned.runts

  proof {
    pass_joins(Pass.at(@found.start), @seen, next.seen, @thresholds, @is_inverted)
    part_joins(
      plain_pass(Pass.at(@found.start), @seen, @thresholds, @is_inverted),
      next.seen,
      @thresholds,
      @is_inverted,
    )
  }

  @seen = proof_only(@seen + next.seen)
  @returned = proof_only(
    Returned {
      edges: @returned.edges + next.returned.edges,
      runts: @returned.runts + next.returned.runts,
    }
  )
  if next.found.first is some(first) { @found.reach(first) }
  @found.last = next.found.last else @found.last

  // Hardly anything comes before them, so it's quicker to keep the next part's lists.
  earlier = replace(edit @found.waveform, take next.found.waveform)
  @found.waveform.edges.replace_range(0, 0, take earlier.edges)
  @found.waveform.runts.replace_range(0, 0, take earlier.runts)
}

// Returns what has been found since the last piece.
pub fn Finder.next_piece(edit self) -> Waveform {
  require @found.start == 0
  claim @seen == old @seen and @is_like(old self) and result.sample_count == @seen.size
  claim @returned.edges == old @returned.edges + result.edges
  claim @returned.runts == old @returned.runts + result.runts

  // It holds nothing back, which the decoder relies on.
  claim @found.waveform.edges.is_empty() and @found.waveform.runts.is_empty()

  edit waveform = @found.waveform
  piece = replace(edit waveform, Waveform { sample_count: waveform.sample_count })
  @returned = proof_only(
    Returned { edges: @returned.edges + piece.edges, runts: @returned.runts + piece.runts }
  )
  piece
}

// Returns the last piece.
pub fn Finder.finish(take self) -> Waveform {
  require @found.start == 0

  // The pieces together have exactly the edges and runts of a plain pass over the whole recording.
  spec whole = plain_pass(Pass.at(0), old @seen, old @thresholds, old @is_inverted)
  claim old @returned.edges + result.edges == whole.edges
  claim old @returned.runts + result.runts == whole.runts + whole.open_runt()
  claim result.sample_count == old @seen.size

  var found = take @found
  found.add_runt(found.waveform.sample_count)
  found.waveform
}

fn line_at(level: Level, is_inverted: Bool) -> Line? {
  if level is :uncertain { return none }
  if (level is :high) == is_inverted { :idle } else { :active }
}

// Records what lies between the last certain sample and the next one.
inline fn Found.reach(edit self, next: Certain) {
  if @last is some(last) and last.line != next.line {
    @waveform.edges.push(Edge { before: last.position, after: next.position, to: next.line })
  } else if @last is none and @start > 0 {
    @first = next
  } else {
    @add_runt(next.position)
  }
}

// Records the uncertain samples that come just before `end`, if there are any.
inline fn Found.add_runt(edit self, end: Size) {
  start = if @last is some(last) { last.position + 1 } else { 0 }
  if start < end { @waveform.runts.push(Glitch { kind: :runt, start, end }) }
}
